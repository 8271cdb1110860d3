expect Best { percent: 80, creases: 5 }.beats(Best { percent: 79, creases: 0 })
expect Best { percent: 80, creases: 1 }.beats(Best { percent: 80, creases: 2 })
expect not Best { percent: 80, creases: 2 }.beats(Best { percent: 80, creases: 1 })
