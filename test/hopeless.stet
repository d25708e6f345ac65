// Checks that a plainly hopeless deadline is refused in little time and memory.
import leveling { Link, Node, Problem }
import unix { Process }

data Network { nodes: List<Node>, links: List<Link> }

const fast = 1_000_000_000

fn chain(loads: [Int]) -> Network {
  Network {
    nodes: loads.map(load => Node { load }),
    links: List.filled_by(loads.size - 1, a => Link { a, b: a + 1, limit: fast }),
  }
}

fn heap_on_chain(node_count: Int, load: Int) -> Network {
  chain([load] + List.filled(node_count - 1, 0))
}

fn check_call(name: Str, expected: Problem, call: fn() -> Int fails Problem) {
  start = Clock.monotonic()
  answer = "{call()} rounds" catch problem { "{problem}" }
  taken = Clock.monotonic() - start
  :ok(_, _, peak) = Process.resource_usage() else panic("memory can't be measured")
  Console.print("{name}: {answer}, in {taken.ms()} ms, with {peak / 1_000_000} MB so far")
  if answer != "{expected}" { panic("that isn't the right refusal") }
  if taken > 2s or peak > 200_000_000 { panic("the refusal cost too much") }
}

fn Network.check_deadline(self, name: Str, node: Int, deadline: Int) {
  check_call(name, :too_soon(node, deadline), () => {
    leveling.plan_by(@nodes, @links, deadline).count()
  })
}

fn Network.check_both(self, name: Str, node: Int) {
  @check_deadline(name, node, 1000)
  check_call("{name}, the fewest", :too_soon(node, 1000), () => {
    leveling.fewest_rounds(@nodes, @links)
  })
}

fn main() {
  for node_count in [1002, 5000, 100_000] {
    heap_on_chain(node_count, 1000 * node_count).check_both("a chain of {node_count}", 0)
  }
}
