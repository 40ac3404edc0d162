// The team that most scenes start with.
import server/scenarios { TestClient }
import ../share/explanations { on, sample_lists }
import ./account { joined, signed_in }
import ./faults { Report }
import ./lists
import ./setups

// Fills the lists, and returns the admin who did that. The server numbers settings from 1, so they
// get the ids that they have in `sample_lists`.
pub fn admin_with_lists() -> TestClient {
  admin = signed_in("admin")
  for setting in sample_lists.settings { admin.send(Server.lists.add(setting.kind, setting.name)) }
  admin
}

// Returns a new tester who has these setups.
pub fn tester(name: Str, own: [Str]) -> TestClient {
  client = joined(name)
  for names in own { client.send(Server.setups.add(on(names))) }
  client
}

// Posts a fault, and returns its number.
pub fn post(poster: TestClient, title: Str) -> Int {
  poster.send(Server.faults.post(Report { title, steps: "Sign in." }))
}
