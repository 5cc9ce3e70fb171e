1 matched; 2 opened; 3 opened
refused -1
refused 0
refused 2
refused 3
1 matched; 2 opened; 3 opened
