// The team that most scenes start with.
import server/scenarios { TestClient }
import ../share/settings { Kind, Setup }
import ./account { joined, signed_in }
import ./lists
import ./setups

// Settings are numbered in the order in which they're added, so each one's id is its position here,
// counting from 1. They make 7 explanations of one setting and 16 of two, which is 23 in all.
const listed: List<(Kind, Text)> = [
  (:browser, "Chrome"),
  (:browser, "Safari"),
  (:browser, "Firefox"),
  (:device, "Laptop"),
  (:device, "Phone"),
  (:language, "English"),
  (:language, "French"),
]

// Fills the lists, and returns the admin who did that.
pub fn admin_with_lists() -> TestClient {
  admin = signed_in("admin")
  for (kind, name) in listed { admin.send(Server.lists.add(kind, name)) }
  admin
}

pub fn setting_id(name: Str) -> Int {
  (listed.find_where(it => it.1 == name) else panic("that isn't on a list")) + 1
}

// Reads a setup such as "Safari Phone French".
pub fn on(names: Str) -> Setup {
  ids = names.words().list().map(name => setting_id(name))
  Setup { browser: ids[0], device: ids[1], language: ids[2] }
}

// Returns a new tester who has these setups.
pub fn tester(name: Str, setups: [Str]) -> TestClient {
  client = joined(name)
  for names in setups { client.send(Server.setups.add(on(names))) }
  client
}
