// The terms and lemmas that carry filter's claims, which are about rows, over to nested topics.

part of proved

// What filter claims about the shape of its result.
spec fn is_cut(found: [Row<Entry<read Topic>>], rows: [Row<read Topic>], depths: [Size]) -> Bool {
  depths.size == rows.size
    and (every at, row in rows { depths[at] == row.depth })
    and (every at in 0..rows.size {
      depths[at] <= if at == 0 { 0 } else { depths[at - 1] + 1 }
    })
    and covers(found, rows.size)
    and has_longest_runs(found)
    and every row in found { is_faithful(row, rows, depths) }
}

// What filter claims about matches and bars.
spec fn obeys(
  found: [Row<Entry<read Topic>>],
  rows: [Row<read Topic>],
  depths: [Size],
  test: fn(Topic) -> Verdict,
) -> Bool {
  every at, row in rows {
    if shows(found, at) { test(row.node) != :bar } else { is_excused(rows, depths, test, 0, at) }
  }
}

// Whether this node is no match, or has a barred ancestor at `from` or later.
spec fn is_excused(
  rows: [Row<read Topic>],
  depths: [Size],
  test: fn(Topic) -> Verdict,
  from: Int,
  at: Int,
) -> Bool {
  require 0 <= from, 0 <= at < rows.size

  test(rows[at].node) is :skip | :bar
    or any top in from..at { is_above(depths, top, at) and test(rows[top].node) == :bar }
}

spec fn nests(built: [Row<Branch>], found: [Row<Entry<read Topic>>]) -> Bool {
  built.size == found.size and every at, row in found {
    built[at].depth == row.depth
      and identical(built[at].node.entry, row.node)
      and identical(built[at].node.branches, children_in(built, at))
  }
}

// Where the branch that starts at `top` ends, looking from `from` on.
spec fn branch_end(depths: [Size], top: Int, from: Int) -> Int {
  require 0 <= top < from <= depths.size
  decreases depths.size - from
  claim from <= result <= depths.size
  claim every at in from..result { depths[at] > depths[top] }
  claim result == depths.size or depths[result] <= depths[top]

  if from < depths.size and depths[from] > depths[top] {
    branch_end(depths, top, from + 1)
  } else {
    from
  }
}

// The rows of some whole branches are just those topics and their descendants.
proof fn run_is_topics(
  rows: [Row<read Topic>],
  depths: [Size],
  test: fn(Topic) -> Verdict,
  from: Int,
  end: Int,
  depth: Size,
) {
  require depths.size == rows.size, every at, row in rows { depths[at] == row.depth }
  require every at in 1..rows.size { depths[at] <= depths[at - 1] + 1 }
  require lists_subtopics(rows), 0 <= from <= end <= rows.size
  require from == end or depths[from] == depth
  require every at in from..end { depths[at] >= depth }
  require end == rows.size or depths[end] <= depth
  decreases end - from

  spec count = depths[from..end].count_of(depth)
  spec topics = family(rows, from, depth)
  claim count <= topics.size and identical(topics[count..], family(rows, end, depth))
  claim size_of(topics[..count]) == end - from
  claim if every at in from..end { is_excused(rows, depths, test, from, at) } {
    not has_match(topics[..count], test)
  }

  if from < end {
    next = branch_end(depths, from, from + 1)
    prove next <= end
    family_skips(rows, from + 1, next, depth)
    run_is_topics(rows, depths, test, next, end, depth)
    if from + 1 < next {
      run_is_topics(rows, depths, test, from + 1, next, depths[from + 1])
      prove depths[from + 1] == depth + 1
      prove family(rows, next, depth + 1).size == 0
    }

    prove size_of(rows[from].node.subtopics) == next - from - 1
    prove depths[from..next].count_of(depth) == 1
    prove count == 1 + depths[next..end].count_of(depth)
    prove identical(topics[..count], [rows[from].node] + family(rows, next, depth)[..count - 1])
    if every at in from..end { is_excused(rows, depths, test, from, at) } {
      prove every at in next..end { is_excused(rows, depths, test, next, at) }
      if test(rows[from].node) != :bar {
        prove every at in from + 1..next { is_excused(rows, depths, test, from + 1, at) }
        prove not has_match(rows[from].node.subtopics, test)
      }
    }
  }
}

proof fn run_is_hidden(found: [Row<Entry<read Topic>>], end: Int, index: Int) {
  require covers(found, end), 0 <= index < found.size, found[index].node is :hidden(_)

  spec from = start(found[index].node)
  claim every at in from..from + span(found[index].node) { not shows(found, at) }
}

// The position of the first node that the entries from `index` on stand for.
spec fn position_of(found: [Row<Entry<read Topic>>], end: Int, index: Int) -> Int {
  if 0 <= index < found.size { start(found[index].node) } else { end }
}

// Whether no branch that's barred is still open at `from`, around the nodes at this depth.
spec fn is_clear(
  rows: [Row<read Topic>],
  depths: [Size],
  test: fn(Topic) -> Verdict,
  from: Int,
  depth: Int,
) -> Bool {
  require from <= rows.size, rows.size == depths.size

  every top in 0..from {
    if depths[top] < depth and every k in top + 1..from { depths[k] > depths[top] } {
      test(rows[top].node) != :bar
    }
  }
}

// By induction from the last entry back to the first, for the families of every depth at once.
proof fn branches_stand_for(
  built: [Row<Branch>],
  found: [Row<Entry<read Topic>>],
  rows: [Row<read Topic>],
  depths: [Size],
  test: fn(Topic) -> Verdict,
  index: Int,
  depth: Int,
) {
  spec from = position_of(found, rows.size, index)

  require lists_subtopics(rows), is_cut(found, rows, depths), obeys(found, rows, depths, test)
  require nests(built, found), 0 <= index <= found.size
  require is_clear(rows, depths, test, from, depth)
  decreases found.size - index

  claim stands_for(family(built, index, depth), family<read Topic>(rows, from, depth), test)

  if index < found.size and found[index].depth >= depth {
    end = from + span(found[index].node)
    prove end == position_of(found, rows.size, index + 1) and from < end <= rows.size
    prove every at in from..end { depths[at] >= found[index].depth }
    prove is_clear(rows, depths, test, end, depth)
    branches_stand_for(built, found, rows, depths, test, index + 1, depth)
    if found[index].depth > depth {
      family_skips(rows, from, end, depth)
    } else if found[index].node is :hidden(run) {
      run_is_hidden(found, rows.size, index)
      prove every at in from..end { is_excused(rows, depths, test, from, at) }
      run_is_topics(rows, depths, test, from, end, found[index].depth)
      prove run.siblings > 0
      prove built[index].node.branches.is_empty()
      prove family(built, index + 1, depth).size == 0
        or family(built, index + 1, depth)[0].entry is :kept(_)
      prove identical(family(built, index, depth)[1..], family(built, index + 1, depth))
    } else {
      prove shows(found, from)
      prove is_clear(rows, depths, test, end, depth + 1)
      branches_stand_for(built, found, rows, depths, test, index + 1, depth + 1)
      prove identical(family(built, index, depth)[1..], family(built, index + 1, depth))
      prove identical(family(rows, from, depth)[1..], family(rows, end, depth))
    }
  }
}

proof fn counts_add_up(branches: [Branch], topics: [Topic], test: fn(Topic) -> Verdict) {
  require stands_for(branches, topics, test)
  claim total_of(branches) == size_of(topics)

  if branches.first() is some(first) {
    if first.entry is :hidden(run) {
      counts_add_up(branches[1..], topics[run.siblings..], test)
    } else {
      counts_add_up(first.branches, topics[0].subtopics, test)
      counts_add_up(branches[1..], topics[1..], test)
    }
  }
}
