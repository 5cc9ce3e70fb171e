// Takes a caller's tree in, filters it and nests it again, and then checks the rules of NOTES.md by
// walking the result beside the caller's own tree.
import tree_filter { Context, Entry, Tree }
import ./model { reason_for }
import ./topics { DrawnNode, Few, Topic, has_match, size_of }

data Branch { entry: Entry<Int>, branches: List<Branch> }

fn search_nested(roots: [Topic], context: Context) -> List<Branch> {
  tree = Tree.from_nested(roots, topic => topic.subtopics)
  found = tree.filter(topic => topic.verdict, context)
  found.to_nested((entry, take branches) => Branch { entry: topics.by_id(entry), branches })
}

fn search_links(roots: [Topic], context: Context) -> List<Branch> {
  all = topics.reading_order(roots, 0).map(row => row.node)
  tree = Tree.from_links(roots.map(root => root.id), id => all[id].subtopics.map(sub => sub.id))
  found = tree.filter(id => all[id].verdict, context)
  found.to_nested((entry, take branches) => Branch { entry, branches })
}

// Checks that the branches stand for the family, from its first topic to its last. It only goes
// down through topics that are shown, so each of those has all of its ancestors.
fn check_family(branches: [Branch], family: [Topic], above: [Topic], context: Context) {
  var next = 0
  for at, branch in branches {
    match branch.entry {
      :kept(kept) => {
        topic = family[next]
        expect kept.node == topic.id and kept.position == topic.id
        expect topic.verdict != :bar
        expect reason_for(topic, family, above, context) == kept.reason
        check_family(branch.branches, topic.subtopics, above + [topic], context)
        next += 1
      }
      :hidden(placeholder) => {
        run = family[next..next + placeholder.siblings]
        expect placeholder.position == run[0].id and placeholder.nodes == run.sum(size_of)
        expect branch.branches.is_empty()
        expect at == 0 or branches[at - 1].entry is :kept(_)
        expect not run.any(has_match)
        expect run.all(topic => reason_for(topic, family, above, context) is none)
        next += run.size
      }
    }
  }

  expect next == family.size
}

fn total(branch: Branch) -> Int { branch.entry.count() + branch.branches.sum(total) }

fn check_rules(roots: [Topic], context: Context) {
  branches = search_nested(roots, context)
  check_family(branches, roots, [], context)
  expect branches.sum(total) == roots.sum(size_of)
  expect search_links(roots, context) == branches
}

test "every nested tree of up to five nodes keeps the rules from end to end" {
  context = each(Context {}, Context { before: 1, after: 2, below: 1 })
  topics.each_tree(5, roots => check_rules(roots, context))
}

test "larger nested trees keep the rules from end to end" (
  drawn: List<DrawnNode>,
  before: Few,
  after: Few,
  below: Few,
) {
  check_rules(topics.from_drawn(drawn), Context { before, after, below })
}
