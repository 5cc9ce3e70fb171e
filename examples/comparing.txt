Equal rows: false
Show the same: true
