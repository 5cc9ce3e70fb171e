The first, of 3 matches:
  Drinks (ancestor)
    Green tea (matched)
    ... 2 hidden at 2, 1 matching
  ... 3 hidden at 4, 1 matching
Opened, of 3 matches:
  Drinks (ancestor)
    Green tea (matched)
    ... 2 hidden at 2, 1 matching
  Kitchen (opened)
    ... 2 hidden at 5, 1 matching
One more, of 3 matches:
  Drinks (ancestor)
    Green tea (matched)
    ... 1 hidden at 2, 0 matching
    Black tea (matched)
  Kitchen (opened)
    ... 2 hidden at 5, 1 matching
