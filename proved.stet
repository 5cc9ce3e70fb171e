// The package's rules from end to end, in terms of a caller's own nested type. This file is only
// here for its proofs, and the package's users can't import it.

part proofs/proved, proofs/search, proofs/gaps

import ./runs
import ./selection { Selection }
import ./terms { is_above, is_gap, is_in_branch, is_match_at, search_reasons }
import ./tree_filter {
  Context, Entry, Row, Siblings, Tree, Verdict, children_in, covers, family, family_skips,
  gaps_are_filled, has_longest_runs, has_no_gaps, is_faithful, is_later, is_result, matches_in,
  placeholder_is_run, roots_in, shows, span, start,
}

pub data Topic { id: Int, subtopics: List<Topic> }

// Nodes that go in and come out again are as they were.
pub fn round_trip(roots: [Topic]) -> List<Topic> {
  claim result == roots

  tree = Tree.from_nested(roots, topic => topic.subtopics)
  rebuilt: List<Topic> =
    tree.to_nested((topic, take subtopics) => Topic { id: topic.id, subtopics })
  prove every built: List<Row<Topic>> {
    if copies(built, tree.rows) { roots_in(built) == roots }
  } by {
    copies_are_equal(built, tree.rows, 0, 0)
  }

  rebuilt
}

pub data Branch { entry: Entry<read Topic>, branches: List<Branch> }

// What most callers do, with any test and context.
pub fn search(roots: [Topic], test: fn(Topic) -> Verdict, context: Context) -> List<Branch> {
  claim stands_for(result, roots, test)
  claim total_of(result) == size_of(roots)

  tree = Tree.from_nested(roots, topic => topic.subtopics)
  found = tree.filter(test, context)
  nested: List<Branch> = found.to_nested((entry, take branches) => Branch { entry, branches })
  spec depths = tree.rows.map(row => row.depth)

  // This is what from_nested and filter claim, which is all that the lemma needs of them.
  prove lists_subtopics(tree.rows)
    and is_cut(found.rows, tree.rows, depths)
    and obeys(found.rows, tree.rows, depths, test)

  prove every built: List<Row<Branch>> {
    if nests(built, found.rows) { stands_for(roots_in(built), roots, test) }
  } by {
    branches_stand_for(built, found.rows, tree.rows, depths, test, 0, 0)
  }

  proof counts_add_up(nested, roots, test)
  nested
}

// Whether the branches stand for these siblings, each once and in order. It only goes down through
// topics that are shown, so each of those has all of its ancestors, and none of them is barred.
spec fn stands_for(branches: [Branch], topics: [Topic], test: fn(Topic) -> Verdict) -> Bool {
  first = branches.first() else return topics.is_empty()
  match first.entry {
    :kept(kept) => {
      topics.size > 0
        and identical(kept.node, topics[0])
        and test(topics[0]) != :bar
        and stands_for(first.branches, topics[0].subtopics, test)
        and stands_for(branches[1..], topics[1..], test)
    }
    :hidden(run) => {
      0 < run.siblings <= topics.size
        and run.nodes == size_of(topics[..run.siblings])
        and not has_match(topics[..run.siblings], test)
        and first.branches.is_empty()
        and (branches.size == 1 or branches[1].entry is :kept(_))
        and stands_for(branches[1..], topics[run.siblings..], test)
    }
  }
}

spec fn size_of(topics: [Topic]) -> Int { topics.sum(topic => 1 + size_of(topic.subtopics)) }

// The topics that are shown, plus the counts in the placeholders.
spec fn total_of(branches: [Branch]) -> Int {
  branches.sum(branch => span(branch.entry) + total_of(branch.branches))
}

// Whether the test keeps one of these topics or their descendants, outside of a barred branch.
spec fn has_match(topics: [Topic], test: fn(Topic) -> Verdict) -> Bool {
  any topic in topics {
    match test(topic) {
      :keep | :keep_branch => true
      :skip => has_match(topic.subtopics, test)
      :bar => false
    }
  }
}

pub data Searches { plain: Tree<Entry<Int>>, filled: Tree<Entry<Int>> }

// The same search, without `fill_gaps` and with it.
pub fn search_both_ways(
  tree: Tree<Int>,
  test: fn(Int) -> Verdict,
  context: Context,
  limit: Size?,
) -> Searches {
  claim result.filled.rows.size == result.plain.rows.size
  claim every at, row in result.plain.rows { becomes(row, result.filled.rows[at]) }

  plain = tree.filter(test, context, limit)
  filled = tree.filter(test, context, limit, fill_gaps: true)
  prove plain.selection is some(was)
    and was.reasons == search_reasons(was.depths.value, was.verdicts.value, context, limit)
  proof rows_line_up(plain, filled, tree, plain.rows.size)
  Searches { plain, filled }
}

// A placeholder for one node that isn't barred gives way to that node. Any other row is unchanged.
spec fn becomes(plain: Row<Entry<Int>>, filled: Row<Entry<Int>>) -> Bool {
  if plain.node is :hidden(run) and run.nodes == 1 and run.openable == 1 {
    filled.depth == plain.depth
      and filled.node is :kept(kept)
      and kept.position == run.position
      and kept.reason == if run.matches == 1 { :matched } else { :filler }
  } else {
    filled == plain
  }
}

pub type Click = open(Int, Siblings) | more(Size)

// Takes one step. A click that's refused leaves the reader with the result that they had.
fn clicked(tree: Tree<Int>, found: Tree<Entry<Int>>, click: Click) -> Tree<Entry<Int>> {
  proved require is_result(found, tree)
  claim is_result(result, tree) and is_later(result, found)

  // No step hides a node that was shown.
  claim every at in 0..tree.rows.size {
    if shows(found.rows, at) { shows(result.rows, at) }
  }

  match click {
    :open(position, siblings) => tree.open(found, position, siblings) catch _ { found }
    :more(count) => tree.show_more(found, count) catch _ { found }
  }
}

// Any search, and then any series of steps.
pub fn browse(
  tree: Tree<Int>,
  test: fn(Int) -> Verdict,
  context: Context,
  limit: Size?,
  fill_gaps: Bool,
  clicks: [Click],
) -> Tree<Entry<Int>> {
  spec depths = tree.rows.map(row => row.depth)

  claim never panics

  // No match is lost, and the total is that of a plain search.
  claim result.rows.sum(row => matches_in(row.node)) == result.total_matches()
  claim if tree.filter(test) returns plain { result.total_matches() == plain.total_matches() }

  // A node that's shown has the reason :matched exactly if the test keeps it.
  claim every row in result.rows {
    if row.node is :kept(kept) {
      (kept.reason == :matched) == (test(kept.node) is :keep | :keep_branch)
    }
  }

  // Nothing in a barred branch appears, and every node that's shown has its ancestors.
  claim every at in 0..tree.rows.size {
    every top in 0..at + 1 {
      if shows(result.rows, at) and is_in_branch(depths, top, at) {
        test(tree.rows[top].node) != :bar and shows(result.rows, top)
      }
    }
  }

  // The entries are the original nodes and whole runs of them, in order, and their counts add up.
  claim covers(result.rows, tree.rows.size) and has_longest_runs(result.rows)
  claim every row in result.rows { is_faithful(row, tree.rows, depths) }
  claim result.rows.sum(row => span(row.node)) == tree.rows.size

  // With the option, no step leaves a gap. Without it, nothing is ever a filler.
  claim if fill_gaps { has_no_gaps(result.rows) }
  claim every row in result.rows {
    if row.node is :kept(kept) and kept.reason == :filler { fill_gaps }
  }

  var found = tree.filter(test, context, limit, fill_gaps)
  spec first = found
  for click in clicks {
    invariant is_result(found, tree) and is_later(found, first)

    found = clicked(tree, found, click)
  }

  prove first.selection is some(own) and obeys_test(own, tree.rows, depths, test)
  prove found.selection is some(own) and obeys_test(own, tree.rows, depths, test)
  prove found.selection is some(own) and every at in 0..own.reasons.size {
    if own.reasons[at] is some(reason) {
      own.verdicts[at] != :bar
        and (reason == :matched) == is_match_at(own.verdicts.value, at)
        and (fill_gaps or reason != :filler)
    }
  }

  proof gaps_are_filled(found, tree)
  found
}

pub data Problem { code: Int }

// A generic function is only proved for what this package passes it. These calls pass on any
// function at all, so that the claims aren't just proved for the closures above. Those claims are
// only about calls that return, so these add that the package doesn't panic on any input.
pub fn any_nested(roots: [Int], children: fn(Int) -> [Int]) -> Size {
  claim never panics

  Tree.from_nested(roots, children).size()
}

pub fn any_rows(take rows: List<Row<Int>>) -> Size {
  claim never panics

  Tree.from_rows(rows).size()
}

pub fn any_links(roots: [Int], children: fn(Int) -> List<Int> fails Problem) -> Size {
  claim never panics

  Tree.from_links(roots, children).size()
}

pub fn any_test(
  tree: Tree<Int>,
  test: fn(Int) -> Verdict fails Problem,
  context: Context,
  limit: Size?,
  fill_gaps: Bool,
) -> Size {
  claim never panics

  tree.filter(test, context, limit, fill_gaps).size()
}

pub fn any_open(
  tree: Tree<Int>,
  found: Tree<Entry<Int>>,
  position: Int,
  siblings: Siblings,
) -> Size {
  claim never panics

  tree.open(found, position, siblings).size()
}

pub fn any_more(tree: Tree<Int>, found: Tree<Entry<Int>>, count: Size) -> Size {
  claim never panics

  tree.show_more(found, count).size()
}

pub fn any_build(tree: Tree<Int>, build: fn(Int, take List<Int>) -> Int) -> List<Int> {
  claim never panics

  tree.to_nested(build)
}
