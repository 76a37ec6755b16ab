button { background: green }
