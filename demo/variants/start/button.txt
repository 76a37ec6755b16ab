Get started
