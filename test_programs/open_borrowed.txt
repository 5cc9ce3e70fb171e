[1 2 1 1 @0]
Drinks opened; .[1 1 1 1 @1]
Drinks ancestor; .tea matched
