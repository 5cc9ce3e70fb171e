// Times each call on trees of ten million nodes, in three shapes.
import tree_filter { Context, Tree, Verdict }

const size = 10_000_000

type Step = Int where it > 0
const steps: List<Step> = [1000, 1]

data Item { id: Int, items: List<Item> }

// Numbers the nodes level by level, and gives each one up to `width` children.
fn children(id: Int, width: Int) -> List<Int> {
  first = id * width + 1
  List.filled_by(min(max(size - first, 0), width), offset => first + offset)
}

// Bars the last few nodes. If it barred none, `stet prove` would call the claim about barred
// branches empty for this program.
fn verdict(id: Int, step: Step) -> Verdict {
  if id >= size - 10 { return :bar }
  if id % step == 0 { :keep } else { :skip }
}

fn timed<Result, E>(title: Str, work: fn() -> Result fails E) -> Result fails E {
  start = Clock.monotonic()
  done = work()
  Console.print("  {title}: {(Clock.monotonic() - start).ms()} ms")
  done
}

fn main() {
  context = Context { before: 2, after: 2, below: 1 }
  for width in [1, 10, size] {
    Console.print("{width} children for each node")
    ids = timed("from_links", () => Tree.from_links([0], id => children(id, width)))
    items = timed("to_nested", () => {
      roots: List<Item> = ids.to_nested((id, take items) => Item { id, items })
      roots
    })

    tree = timed("from_nested", () => Tree.from_nested(items, item => item.items))
    for step in steps {
      found = timed("filter, keeping 1 in {step}", () => {
        tree.filter(item => verdict(item.id, step), context)
      })

      if found.rows.sum(row => row.node.count()) != size { panic("the counts don't add up") }
    }

    _ = timed("filter, keeping 1 in 2 and filling gaps", () => {
      tree.filter(item => verdict(item.id, 2), fill_gaps: true)
    })

    first = timed("filter, with a limit of 20", () => {
      tree.filter(item => verdict(item.id, 1), context, 20)
    })

    more = timed("show_more", () => tree.show_more(first, 20))
    last = more.rows.last_where(row => row.node is :hidden(_)) else panic("nothing is hidden")
    if last.node is :hidden(run) { _ = timed("open", () => tree.open(more, run.position)) }
  }
}
