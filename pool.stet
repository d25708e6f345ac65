// The pool is one more node, numbered after the others, which demands all the spare units. That
// lets a flow decide which nodes end with them.

import ./network { Link }

// Lets each node pass the pool as many units as it has room for.
pub fn links_to_pool(room: [Int]) -> List<Link> {
  claim never panics

  List.filled_by(room.size, node => Link { a: node, b: room.size, limit: room[node] })
}
