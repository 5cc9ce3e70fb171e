// The package's rules from end to end, in terms of a caller's own nested type. This file is only
// here for its proofs, and the package's users can't import it.

part proofs/proved, proofs/search

import ./terms { is_above }
import ./tree_filter {
  Context, Entry, Placeholder, Row, Tree, Verdict, children_in, covers, family, family_skips,
  has_longest_runs, is_faithful, roots_in, shows, span, start,
}

pub data Topic { id: Int, subtopics: List<Topic> }

// Nodes that go in and come out again are as they were.
pub fn round_trip(roots: [Topic]) -> List<Topic> {
  claim result == roots

  tree = Tree.from_nested(roots, topic => topic.subtopics)
  rebuilt: List<Topic> =
    tree.to_nested((topic, take subtopics) => Topic { id: topic.id, subtopics })
  prove every built: List<Row<Topic>> {
    if copies(built, tree.rows) { roots_in(built) == roots }
  } by {
    copies_are_equal(built, tree.rows, 0, 0)
  }

  rebuilt
}

pub data Branch { entry: Entry<read Topic>, branches: List<Branch> }

// What most callers do, with any test and context.
pub fn search(roots: [Topic], test: fn(Topic) -> Verdict, context: Context) -> List<Branch> {
  claim stands_for(result, roots, test)
  claim total_of(result) == size_of(roots)

  tree = Tree.from_nested(roots, topic => topic.subtopics)
  found = tree.filter(test, context)
  nested: List<Branch> = found.to_nested((entry, take branches) => Branch { entry, branches })
  spec depths = tree.rows.map(row => row.depth)

  // This is what from_nested and filter claim, which is all that the lemma needs of them.
  prove lists_subtopics(tree.rows)
    and is_cut(found.rows, tree.rows, depths)
    and obeys(found.rows, tree.rows, depths, test)

  prove every built: List<Row<Branch>> {
    if nests(built, found.rows) { stands_for(roots_in(built), roots, test) }
  } by {
    branches_stand_for(built, found.rows, tree.rows, depths, test, 0, 0)
  }

  proof counts_add_up(nested, roots, test)
  nested
}

// Whether the branches stand for these siblings, each once and in order. It only goes down through
// topics that are shown, so each of those has all of its ancestors, and none of them is barred.
spec fn stands_for(branches: [Branch], topics: [Topic], test: fn(Topic) -> Verdict) -> Bool {
  first = branches.first() else return topics.is_empty()
  match first.entry {
    :kept(kept) => {
      topics.size > 0
        and identical(kept.node, topics[0])
        and test(topics[0]) != :bar
        and stands_for(first.branches, topics[0].subtopics, test)
        and stands_for(branches[1..], topics[1..], test)
    }
    :hidden(run) => {
      0 < run.siblings <= topics.size
        and run.nodes == size_of(topics[..run.siblings])
        and not has_match(topics[..run.siblings], test)
        and first.branches.is_empty()
        and (branches.size == 1 or branches[1].entry is :kept(_))
        and stands_for(branches[1..], topics[run.siblings..], test)
    }
  }
}

spec fn size_of(topics: [Topic]) -> Int { topics.sum(topic => 1 + size_of(topic.subtopics)) }

// The topics that are shown, plus the counts in the placeholders.
spec fn total_of(branches: [Branch]) -> Int {
  branches.sum(branch => span(branch.entry) + total_of(branch.branches))
}

// Whether the test keeps one of these topics or their descendants, outside of a barred branch.
spec fn has_match(topics: [Topic], test: fn(Topic) -> Verdict) -> Bool {
  any topic in topics {
    match test(topic) {
      :keep | :keep_branch => true
      :skip => has_match(topic.subtopics, test)
      :bar => false
    }
  }
}

pub data Problem { code: Int }

// A generic function is only proved for what this package passes it. These calls pass on any
// function at all, so that the claims aren't just proved for the closures above. Those claims are
// only about calls that return, so these add that the package doesn't panic on any input.
pub fn any_nested(roots: [Int], children: fn(Int) -> [Int]) -> Size {
  claim never panics

  Tree.from_nested(roots, children).size()
}

pub fn any_rows(take rows: List<Row<Int>>) -> Size {
  claim never panics

  Tree.from_rows(rows).size()
}

pub fn any_links(roots: [Int], children: fn(Int) -> List<Int> fails Problem) -> Size {
  claim never panics

  Tree.from_links(roots, children).size()
}

pub fn any_test(tree: Tree<Int>, test: fn(Int) -> Verdict fails Problem, context: Context) -> Size {
  claim never panics

  tree.filter(test, context).size()
}

pub fn any_build(tree: Tree<Int>, build: fn(Int, take List<Int>) -> Int) -> List<Int> {
  claim never panics

  tree.to_nested(build)
}
