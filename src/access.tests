import calls { Edit, Seen }
import server/access_test { Customer }
import server/scenarios { TestClient, anonymous, as_user, checkpoint }
import server/two_worlds
import ../share/explanations { on }
import ../share/settings { Kind, Setup }
import ./account { joined, mailed_code, signed_in }
import ./main { play }
import ./people { account_id, invited }
import ./screenshots { attach }
import ./setups
import ./team {
  add_group, add_setup, admin_with_lists, close_and_reopen, close_as_fixed, closing_fault,
  editing_fault, lists_of, longer_title, page_of, post, reopening_fault, reply, replying, tester,
  withdrawing_reply,
}
import ./lists
import ./replies
import ./reset
import ./fault_page
import ./asks

// This fails if a user can see or change what's another's, or use what's only for staff. It finds
// each export by itself, so whatever the team is meant to share is listed here.
test "each route keeps users apart" with scenarios {
  set_time_limit(5m)
  access_test.run(play, set_up_users, [
    :shared("/_calls/account/join"),
    :shared("/_calls/reset/*"),
    :shared("/_calls/lists/all"),
    :shared("/_calls/lists/coverage"),
    :shared("/_calls/board/rows"),
    :shared("/_calls/fault_page/show"),
    :shared("/_calls/suggestions/mine"),
    :shared("GET /screenshots/:id"),
    :shared_reply("POST /_calls/board/mine"),  // Its counts depend on colleagues' replies.
    :shared_input("POST /_calls/replies/add", "followed"),  // Anyone may reply to any fault.
  ])
}

// The test above lets a `:shared` route send anything. This one plays a scene twice, changing only
// a secret, and fails if any route then sends an outsider something different.
test "only leads and admins can tell what a member's email address is" with scenarios {
  set_time_limit(5m)
  two_worlds.run(play, worlds => {
    (admin, (bo, _)) = (admin_with_lists(), invited("bo"))
    _ = worlds.secretly_either(
      owner: admin,
      outsiders: [bo, anonymous()],
      () => admin.post_call(Server.people.invite("Ann", "ann@example.com", :tester)),
      () => admin.post_call(Server.people.invite("Ann", "amy@example.com", :tester)),
    )
    add_setup(bo, "Safari, Phone, French")
    number = post(bo, "Login loops")
    attach(bo, number)
    ann_id = admin.send(Server.people.list()).first_where(it => it.name == "Ann")?.id
      else panic("she's invited")
    expect bo.send(Server.asks.add(number, ann_id, on("Safari, Phone, French"))) fails e
      and e.kind is :invalid
    add_setup(admin, "Safari, Phone, French")
    bo.send(Server.asks.add(number, account_id(admin, "admin"), on("Safari, Phone, French")))
    close_and_reopen(bo, number)
    expect bo.send(Server.lists.add_common()) fails e and e.kind is :forbidden
    expect add_group(bo, :browser, "Open", ["Chrome", "Firefox"]) fails e and e.kind is :forbidden
  })
}

// Ann accepts an invitation to this address, and the result is a reply that signs her in.
fn ann_joins_as(admin: TestClient, mailbox: Str) -> scenarios.Reply {
  (address, since) = ("{mailbox}@example.com", checkpoint())
  admin.send(Server.people.invite("Ann", address, :tester))
  anonymous().send(Server.reset.set_password(mailed_code(mailbox, since), "a-password"))
  signing_in = anonymous().post_call(Server.account.sign_in(address, "a-password"))

  // The outsiders try the scene's calls again, and mustn't get in with this one.
  as_user("ann")
    .with_login(signing_in)
    .post_call(Server.account.change_password("a-password", "only-ann-knows"))
}

// An address is likeliest to leak where its owner is named, or where a colleague is turned away
// from something of theirs.
test "nor can a tester tell it from that member's faults, replies and setups" with scenarios {
  set_time_limit(5m)
  two_worlds.run(play, worlds => {
    (admin, bo) = (admin_with_lists(), tester("bo", ["Safari, Phone, English"]))
    signing_in = worlds.secretly_either(
      owner: admin,
      outsiders: [bo, anonymous()],
      () => ann_joins_as(admin, "ann"),
      () => ann_joins_as(admin, "amy"),
    )

    ann = as_user("ann").with_login(signing_in)
    for names in ["Safari, Phone, French", "Chrome, Phone, French"] { add_setup(ann, names) }

    (number, closed) = (post(ann, "Login loops"), post(ann, "Logout hangs"))
    reply(ann, number, "Safari, Phone, French", true)
    attach(ann, number)
    close_as_fixed(ann, closed)
    ann.send(Server.asks.add(number, account_id(admin, "bo"), on("Safari, Phone, English")))

    refusals = [
      bo.post_call(withdrawing_reply(bo, number, 0)),
      bo.post_call(Server.screenshots.remove(page_of(bo, number).screenshot_ids[0])),
      bo.post_call(editing_fault(bo, number, longer_title)),
      bo.post_call(closing_fault(bo, number, :fixed)),
      bo.post_call(reopening_fault(bo, closed)),
    ]

    expect refusals.all(it => it.status() == 403)
    expect reply(bo, closed, "Safari, Phone, English", true) fails e and e.kind is :invalid
    expect bo.send(Server.lists.add_common()) fails e and e.kind is :forbidden
    expect add_group(bo, :browser, "Open", ["Chrome", "Firefox"]) fails e and e.kind is :forbidden
  })
}

test "a visitor can't tell anything about the lists, the people, their setups or a screenshot"
    with scenarios {
  set_time_limit(5m)
  two_worlds.run(play, worlds => {
    admin = signed_in("admin")
    _ = worlds.secretly(owner: admin, outsiders: [anonymous()], () => {
      ann = as_user("ann").with_login(ann_joins_as(admin, "ann"))
      ann.send(Server.setups.add(new_setup(admin, "ann")))
      attach(ann, post(ann, "Login loops"))
      ann.post_call(Server.fault_page.show(1))
    })
  })
}

test "a visitor can't tell that a fault has been posted or replied to" with scenarios {
  set_time_limit(5m)
  two_worlds.run(play, worlds => {
    (_, ann) = (admin_with_lists(), tester("ann", ["Safari, Phone, French"]))
    _ = worlds.secretly(owner: ann, outsiders: [anonymous()], () => {
      ann.post_call(replying(ann, post(ann, "Login loops"), "Safari, Phone, French", true))
    })
  })
}

// List what a lower role may use after `except`, so that a route that's added later is refused too.
const only_for_admins = """
  /_calls/people/* except /_calls/people/list /_calls/people/invite /_calls/people/withdraw
  /_calls/people/set_disabled /_calls/people/correct_name
  """

// This is called for each of two users, on one server. If the test can't make an export work, it
// prints a line to add here, and a release waits for that.
fn set_up_users(name: Str) -> Customer {
  (user, signed_out, admin) = (joined(name), joined("old-{name}"), signed_in("admin"))
  expect signed_out.post("/_calls/sign_out", "").status() == 204
  ((clerk, clerk_id), (leaver, leaver_id)) =
    (invited("clerk-{name}", :lead), invited("left-{name}", :lead))
  setup = new_setup(admin, name)
  user.send(Server.setups.add(setup))
  subject = page_of(user, post(user, "A fault by {name}")).subject
  _ = user.send(Server.replies.add(Seen.of(subject), setup, true, "A note by {name}"))
  attach(user, subject.number)

  // An ask needs explanations that disagree, so the lists need more than that one setup.
  admin.send(Server.lists.add(:browser, "other browser of {name}"))
  untried = post(user, "An untried fault by {name}")
  clerk.send(Server.setups.add(setup))
  user.send(Server.asks.add(untried, clerk_id, setup))
  clerk.send(Server.asks.add(untried, account_id(admin, name), setup))
  closed = post(user, "A closed fault by {name}")
  close_and_reopen(user, closed)
  close_as_fixed(user, closed)
  Customer {
    people: [user],
    staff: [copy admin, copy clerk],  // They may see every user's data.
    staff_only: [
      "/_calls/people/*", "/_calls/lists/add", "/_calls/lists/add_common", "/_calls/lists/rename",
      "/_calls/lists/set_retired", "/_calls/lists/delete", "/_calls/groups/*",
    ],
    refused: [(signed_out, "/_calls/account/my_name"), (clerk, only_for_admins)],
    leavers: [(leaver, admin.new_call(Server.people.set_disabled(leaver_id, true)))],
  }
}

// Adds a setting to each list, and returns the setup that they make.
fn new_setup(admin: TestClient, name: Str) -> Setup {
  for kind in Kind.all { admin.send(Server.lists.add(kind, "{kind.name} of {name}")) }
  newest = lists_of(admin).settings.reversed().map(setting => setting.id)
  Setup { browser: newest[2], device: newest[1], language: newest[0] }
}
