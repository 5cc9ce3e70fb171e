[1, 1, 1, 1] with 1 match
[1, 2, 1] with 1 match
[3, 1] with 1 match
[1, 1, 1, 1] with 1 match
[1, 2, 1] with 1 match
[3, 1] with 1 match
[1, 1, 1, 1] with 1 match
[1, 2, 1] with 1 match
[3, 1] with 1 match
