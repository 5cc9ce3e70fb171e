test "a search for tea shows both matches, and nothing that's private" {
  expect search("tea") == [
    "Kitchen (ancestor)",
    "  ... 4 hidden",
    "  Tableware (ancestor)",
    "    ... 3 hidden",
    "    Plate (sibling)",
    "    Teapot (matched)",
    "    Tray (sibling)",
    "    ... 1 hidden",
    "Pantry (ancestor)",
    "  ... 3 hidden",
    "  Spices (sibling)",
    "    ... 2 hidden",
    "  Tea (matched)",
    "    Assam (in_branch)",
    "    Sencha (in_branch)",
    "... 5 hidden",
  ]
}

test "a search for a private item finds nothing" { expect search("cozy") == ["... 28 hidden"] }
