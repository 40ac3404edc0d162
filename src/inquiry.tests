// Plays random days on the board, and compares what the server says with a plain model that works
// on names and shares none of the app's code.
import random
import server/scenarios { TestClient }
import ./main { play }
import ./suggestions
import ./team { admin_with_lists, page_of, post, reply, tester, withdraw_reply }

const lists: List<List<Text>> = [
  ["Chrome", "Safari", "Firefox"],
  ["Laptop", "Phone"],
  ["English", "French"],
]

const setups_by_person: List<List<Text>> = [
  ["Safari, Phone, French", "Chrome, Laptop, English", "Firefox, Phone, English"],
  ["Safari, Phone, English", "Safari, Laptop, French"],
  ["Chrome, Phone, French", "Safari, Phone, French", "Firefox, Laptop, French"],
]

data Said { person: Int, number: Int, setup: Text, is_seen: Bool }

fn every_cause() -> List<Text> {
  var causes: List<Text> = ["Everywhere"]
  for i, list in lists {
    for first in list {
      causes.push(first)
      for second in lists[i + 1..].flat_map(later => later) { causes.push("{first} + {second}") }
    }
  }

  causes
}

fn shows(cause: Str, setup: Str) -> Bool {
  cause == "Everywhere" or cause.split_text(" + ").list().all(name => setup.contains(name))
}

fn causes_left(log: [Said], number: Int) -> List<Text> {
  every_cause().filter(
    cause => log.all(said => said.number != number or shows(cause, said.setup) == said.is_seen)
  )
}

// The faults that should be suggested to this person, each with its least and its total.
fn expected_suggestions(log: [Said], person: Int) -> List<(Int, Int, Int)> {
  var found = List<(Int, Int, Int)>()
  for number in 1..=3 {
    left = causes_left(log, number)
    least = setups_by_person[person]
        .map(setup => {
          min(
            left.count(cause => shows(cause, setup)),
            left.count(cause => not shows(cause, setup)),
          )
        })
        .max()
      else 0
    if least > 0 { found.push((number, least, left.size)) }
  }

  found.sorted_by(((_, least, total)) => (-1_000_000 * least / total, -least))
}

fn check_fault(reader: TestClient, log: [Said], number: Int) {
  (page, left) = (page_of(reader, number), causes_left(log, number))
  expect page.remaining.map(it => it.describe(page.lists)).sorted() == left.sorted()
  own = log.filter(said => said.number == number)
  expect page.replies.size == own.size
  for i, shown in page.replies {
    expect shown.left == causes_left(own[..i + 1], number).size
    expect shown.would_restore
      == causes_left(own.filter(said => said != own[i]), number).size - left.size
  }
}

test "through replies and withdrawals, the server agrees with the model" with scenarios {
  set_time_limit(2m)
  var rng = random.new(u64(each(1..=4)))
  play(() => {
    admin = admin_with_lists()
    real_causes = List.filled_by(3, _ => every_cause()[rng.below(24)])
    for cause in real_causes { _ = post(admin, cause) }
    people = List.filled_by(3, i => tester("tester{i}", setups_by_person[i].map(it => it[..])))
    var log = List<Said>()
    for _ in 0..50 {
      (person, number) = (rng.below(3), 1 + rng.below(3))
      setup = setups_by_person[person][rng.below(setups_by_person[person].size)]
      own = log.filter(said => said.number == number)
      if own.find_where(said => said.person == person and said.setup == setup) is some(at) {
        withdraw_reply(people[person], number, at)
        log.retain(said => said != own[at])
      } else {
        // One reply in eight is mistaken.
        is_seen = shows(real_causes[number - 1], setup) != (rng.below(8) == 0)
        reply(people[person], number, setup, is_seen)
        log.push(Said { person, number, setup, is_seen })
      }

      check_fault(admin, log, number)
      suggested = people[person].send(Server.suggestions.mine()).requests
      expect suggested.map(it => (it.number, it.split.smaller_part(), it.split.total()))
        == expected_suggestions(log, person)
    }
  })
}
