// Cuts any tree down to its matches and the paths that lead to them.

pub module

part tree
