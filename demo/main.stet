// A program that uses the package. Four depots share their pallets, by trucks that each make one
// trip a day. A fifth has no road to the others, so it keeps what it has.
import leveling { Link, Node }

const names: List<Text> = ["Harbor", "Junction", "Hilltop", "Market", "Island"]

fn main() {
  depots = [
    Node { load: 50 },
    Node { load: 0 },
    Node { load: 2 },
    Node { load: 8, capacity: 3 },
    Node { load: 7 },
  ]

  trucks = [
    Link { a: 0, b: 1, limit: 15 },
    Link { a: 1, b: 2, limit: 5 },
    Link { a: 1, b: 3, limit: 10 },
  ]

  var rounds = leveling.plan(depots, trucks), day = 0
  Console.print("Start: {rounds.loads}, aiming for {rounds.targets}")
  while rounds.next() is some(round) {
    day += 1
    Console.print("Day {day}:")
    for transfer in round {
      Console.print("  {transfer.amount} from {names[transfer.from]} to {names[transfer.to]}")
    }

    Console.print("  leaving {rounds.loads}")
  }
}
