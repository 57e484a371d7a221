main { max-width: 34rem }
