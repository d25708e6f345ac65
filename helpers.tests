// What the tests of several modules share. The checks here are written from the spec, and use none
// of the package's own helpers.

import ./network { Link, Node }
import ./rounds { Rounds, Transfer }

pub fn link(a: Int, b: Int, limit: Int = 1) -> Link { Link { a, b, limit } }

pub fn chain(node_count: Int) -> List<Link> {
  List.filled_by(node_count - 1, at => link(at, at + 1))
}

pub fn round_text(round: [Transfer]) -> Text {
  round.map(each => "{each.from}>{each.to}:{each.amount}").join(" ")
}

// Writes each round as text, with its transfers in the order of their links.
pub fn described(take rounds: Rounds) -> List<Text> {
  (take rounds).map(round => round_text(round.sorted_by(each => each.link)))
}

// Returns all that crosses each link.
pub fn carried_by(links: [Link], rounds: [List<Transfer>]) -> List<Int> {
  var carried = List.filled(links.size, 0)
  for round in rounds {
    for transfer in round { carried[transfer.link] += transfer.amount }
  }

  carried
}

pub data Network { nodes: List<Node>, links: List<Link> }

pub data Outcome { targets: List<Int>, rounds: List<List<Transfer>> }

// What each node has to keep on its way to these loads.
pub fn Network.kept_until(self, ends: [Int]) -> List<Int> {
  List.filled_by(ends.size, at => min(@nodes[at].reserve, min(@nodes[at].load, ends[at])))
}

// Carries out a plan, and checks the rules of a round. Transfers are put in order of their links.
pub fn Network.carry_out(self, take planned: Rounds) -> Outcome {
  var loads = @nodes.map(node => node.load), done = List<List<Transfer>>()
  kept = @kept_until(planned.targets)
  expect planned.loads == loads and planned.reserves == kept
  while planned.next() is some(round) {
    expect not round.is_empty() and Set.of(round.map(transfer => transfer.link)).size == round.size
    for transfer in round {
      used = @links[transfer.link]
      expect [Int(transfer.from), transfer.to][..].sorted() == [used.a, used.b][..].sorted()
      expect used.a != used.b and 1 <= transfer.amount <= min(used.limit, loads[transfer.from])
      loads[transfer.from] -= transfer.amount
      expect loads[transfer.from] >= kept[transfer.from]
    }

    for transfer in round { loads[transfer.to] += transfer.amount }
    expect planned.loads == loads
    done.push(round.sorted_by(transfer => transfer.link))
  }

  expect planned.targets == loads and planned.next() is none
  Outcome { targets: loads, rounds: done }
}
