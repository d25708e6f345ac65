// Checks that a long network doesn't take much longer to plan than it takes to read. The measure is
// the time for the same network when it's already level, so a slow machine gets a longer limit.
import leveling { Link, Node }

const node_count = 60_000

// Work that grows with the square of the length is several times over this.
const most_times_slower = 400

fn micros_to_plan(nodes: [Node], links: [Link]) -> Int {
  start = Clock.monotonic()
  _ = leveling.plan(nodes, links)
  (Clock.monotonic() - start).micros()
}

fn is_quick(name: Str, nodes: [Node], links: [Link]) -> Bool {
  measure = micros_to_plan(nodes.map(_ => Node { load: 1 }), links)
  taken = micros_to_plan(nodes, links)
  Console.print("{name}: {taken / 1000} ms, or {taken / measure} times as long as when it's level")
  taken <= most_times_slower * measure
}

fn main() -> u8 {
  chain = List.filled_by(node_count - 1, at => Link { a: at, b: at + 1, limit: 100 })
  handing_out = List.filled_by(node_count, at => {
    Node { load: if at == 0 { node_count } else { 0 }, capacity: Int(at % 10 == 9) }
  })

  gathering =
    List.filled_by(node_count, at => { Node { load: Int(at % 10 == 9), capacity: Int(at == 0) } })

  results = [
    is_quick("one node supplies every tenth", handing_out, chain),
    is_quick("one node gathers from every tenth", gathering, chain),
  ]
  if results.has(false) { 1 } else { 0 }
}
