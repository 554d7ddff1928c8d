.play { min-width: 6.25rem }
