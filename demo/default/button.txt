Sign up
