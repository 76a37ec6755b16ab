Read our terms.
