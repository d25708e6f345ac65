// What the caller describes, and the reasons that it may be refused.

// A place that holds whole units. Nodes are known by their positions in the caller's list.
pub data Node {
  load: Int,
  capacity: Int = 1,  // This is relative to the other nodes, and isn't a ceiling on the load.
  reserve: Int = 0,   // The node keeps this many, or its starting load or target if that's less.
}

// Lets nodes a and b exchange up to `limit` units in each round, in either direction.
pub data Link { a: Int, b: Int, limit: Int }

pub const latest_deadline = 1000

// Stands for any number of rounds that no deadline allows.
pub const too_many_rounds = latest_deadline + 1

// The most rounds that a plan may take.
pub type Deadline = Int where 0 <= it <= latest_deadline

// A case that's about a node or a link holds its position.
pub type Problem =
  | negative_load(Size)
  | negative_capacity(Size)
  | negative_reserve(Size)
  | load_overflow(Size)
  | capacity_overflow(Size)
  | no_capacity(Size)  // This node holds units, but no node in its group has any capacity.
  | unknown_node(Size)
  | negative_limit(Size)
  | deadline_out_of_range
  | too_soon(Size, Int)  // This node's group can't be level by this deadline.

Problem is Shown {
  fn text(self) -> Text {
    match self {
      :negative_load(node) => "node {node} has a negative load"
      :negative_capacity(node) => "node {node} has a negative capacity"
      :negative_reserve(node) => "node {node} has a negative reserve"
      :load_overflow(node) => "the loads up to node {node} add up to more than an Int holds"
      :capacity_overflow(node) => {
        "the capacities up to node {node} add up to more than an Int holds"
      }
      :no_capacity(node) => "node {node} has a load, but its group has no capacity"
      :unknown_node(link) => "link {link} names a node that doesn't exist"
      :negative_limit(link) => "link {link} has a negative limit"
      :deadline_out_of_range => "the deadline must be from 0 to {latest_deadline} rounds"
      :too_soon(node, deadline) => "the group of node {node} can't be level by round {deadline}"
    }
  }
}

// A node can't keep more than it starts with.
pub fn Node.starting_reserve(self) -> Int { min(@reserve, @load) }

// Whether a link can move anything from one node to another. Links that can't are ignored.
pub fn Link.is_open(self) -> Bool { @limit > 0 and @a != @b }

pub fn check_nodes(nodes: [Node]) fails Problem {
  claim succeeds == are_valid_nodes(nodes)
  claim if fails problem { is_first_node_problem(problem, nodes) }

  var load = 0, capacity = 0
  for at, node in nodes {
    if node.load < 0 { fail :negative_load(at) }
    if node.capacity < 0 { fail :negative_capacity(at) }
    if node.reserve < 0 { fail :negative_reserve(at) }
    load = load.checked_add(node.load) else fail :load_overflow(at)
    capacity = capacity.checked_add(node.capacity) else fail :capacity_overflow(at)
  }
}

pub fn check_links(links: [Link], node_count: Size) fails Problem {
  claim succeeds == are_valid_links(links, node_count)
  claim if fails problem { is_first_link_problem(problem, links, node_count) }

  for at, link in links {
    if not (0 <= link.a < node_count and 0 <= link.b < node_count) { fail :unknown_node(at) }
    if link.limit < 0 { fail :negative_limit(at) }
  }
}

pub spec fn are_valid_nodes(nodes: [Node]) -> Bool {
  (every node in nodes { node.load >= 0 and node.capacity >= 0 and node.reserve >= 0 })
    and nodes.sum(node => node.load) <= Int.max_value()
    and nodes.sum(node => node.capacity) <= Int.max_value()
}

pub spec fn are_valid_links(links: [Link], node_count: Int) -> Bool {
  every link in links {
    0 <= link.a < node_count and 0 <= link.b < node_count and link.limit >= 0
  }
}

// Whether a problem is true of the node that it names, and the nodes before that one have none.
pub spec fn is_first_node_problem(problem: Problem, nodes: [Node]) -> Bool {
  match problem {
    :negative_load(at) => is_valid_before(nodes, at) and nodes[at].load < 0
    :negative_capacity(at) => is_valid_before(nodes, at) and nodes[at].capacity < 0
    :negative_reserve(at) => {
      is_valid_before(nodes, at)
        and nodes[at].reserve < 0 <= min(nodes[at].load, nodes[at].capacity)
    }
    :load_overflow(at) => {
      is_valid_before(nodes, at)
        and nodes[at].reserve >= 0
        and nodes[..=at].sum(node => node.load) > Int.max_value()
    }
    :capacity_overflow(at) => {
      is_valid_before(nodes, at)
        and nodes[at].reserve >= 0
        and nodes[..=at].sum(node => node.capacity) > Int.max_value()
    }
    else => false
  }
}

spec fn is_valid_before(nodes: [Node], at: Int) -> Bool {
  0 <= at < nodes.size and are_valid_nodes(nodes[..at])
}

// Whether a problem is true of the link that it names, and the links before that one have none.
pub spec fn is_first_link_problem(problem: Problem, links: [Link], node_count: Int) -> Bool {
  match problem {
    :unknown_node(at) => {
      at < links.size
        and are_valid_links(links[..at], node_count)
        and not (0 <= links[at].a < node_count and 0 <= links[at].b < node_count)
    }
    :negative_limit(at) => {
      at < links.size and are_valid_links(links[..at], node_count) and links[at].limit < 0
    }
    else => false
  }
}

pub spec fn joins(link: Link, from: Int, to: Int) -> Bool {
  (link.a == from and link.b == to) or (link.b == from and link.a == to)
}
