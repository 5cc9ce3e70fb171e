true
47 rows for 1000000 matches
1000001 rows
no placeholder starts at position 21
