.tunes button { border-radius: 1rem }
