.tries { display: block; margin-top: .25rem }
