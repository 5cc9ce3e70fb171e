Cocoa (filler)
Green tea (matched)
... 2 hidden
Black tea (matched)
