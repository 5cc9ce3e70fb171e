// The package's rules from end to end, in terms of a caller's own nested type. This file is only
// here for its proofs, and the package's users can't import it.

part proofs/proved

import ./tree_filter { Context, Row, Tree, Verdict, children_in, family, roots_in }

pub data Topic { id: Int, subtopics: List<Topic> }

// Nodes that go in and come out again are as they were.
pub fn round_trip(roots: [Topic]) -> List<Topic> {
  claim result == roots

  tree = Tree.from_nested(roots, topic => topic.subtopics)
  rebuilt: List<Topic> =
    tree.to_nested((topic, take subtopics) => Topic { id: topic.id, subtopics })
  prove every built: List<Row<Topic>> {
    if copies(built, tree.rows) { roots_in(built) == roots }
  } by {
    copies_are_equal(built, tree.rows, 0, 0)
  }

  rebuilt
}

pub data Problem { code: Int }

// A generic function is only proved for what this package passes it. These calls pass on any
// function at all, so that the claims aren't just proved for the closures above.
pub fn any_nested(roots: [Int], children: fn(Int) -> [Int]) -> Size {
  Tree.from_nested(roots, children).size()
}

pub fn any_links(roots: [Int], children: fn(Int) -> List<Int> fails Problem) -> Size {
  Tree.from_links(roots, children).size()
}

pub fn any_test(tree: Tree<Int>, test: fn(Int) -> Verdict fails Problem, context: Context) -> Size {
  tree.filter(test, context).size()
}

pub fn any_build(tree: Tree<Int>, build: fn(Int, take List<Int>) -> Int) -> List<Int> {
  tree.to_nested(build)
}
