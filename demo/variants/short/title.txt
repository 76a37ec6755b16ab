Join us
