.reading { margin: 4rem 1rem }
