Create an account
