import codec
import tasks
import test_tabs { css }
import server/scenarios { TestClient, anonymous, becomes_true }
import ./account { joined }
import ./main { play }
import ./team { Delay, admin_with_lists, hold_back, page_of, post, tester }

with scenarios

fn one_pixel() -> List<u8> {
  png = "iVBORw0KGgoAAAANSUhEUgAAAAEAAAABCAYAAAAfFcSJAAAADUlEQVR42mP8z8BQDwAEhQGAhKmMIQAAAABJRU5ErkJggg=="
  codec.from_base64(png) else panic("that's base64")
}

pub fn attach(sender: TestClient, number: Int, bytes: List<u8> = one_pixel()) {
  upload: calls.Upload<5_000_000> = calls.Upload {
    client_file_name: "a.png",
    client_content_type: "image/png",
    bytes,
  }

  sender.send(Server.screenshots.add(number, upload))
}

test "a poster adds a screenshot, a tester sees it as they reply, and it's removed" with test_tabs {
  play(() => {
    (admin, bo) = (admin_with_lists(), tester("bo", ["Safari, Phone, French"]))
    tab = admin.open_tab("/faults/{post(admin, "Login loops")}")
    tab.add_file("a.png", "image/png", one_pixel())
    tab.drop_files(css(".uploader"), ["a.png"])
    expect becomes_true(15s, () => tab.is_visible("Open screenshot 1"))
    address = "/screenshots/{page_of(bo, 1).screenshot_ids[0]}"
    expect bo.get(address).status() == 200 and anonymous().get(address).status() == 401

    trying = bo.open_tab("/")
    trying.click("Try #1")
    expect trying.attribute(css("dialog img"), "src") == address
    trying.click("Open screenshot 1")
    expect not trying.is_visible("Remove screenshot")
    trying.click("Done")
    expect trying.is_visible("I see the fault")

    tab.click("Open screenshot 1")
    tab.click("Remove screenshot")
    expect tab.count(css("img")) == 0 and bo.get(address).status() == 404
  })
}

test "only its poster or a lead changes a fault's screenshots, which are a few pictures" {
  play(() => {
    (ann, bo) = (joined("ann"), joined("bo"))
    (number, other) = (post(ann, "Login loops"), post(ann, "Logout hangs"))
    expect attach(bo, number) fails e and e.kind is :forbidden
    expect attach(ann, number, concat(["<svg/>"])) fails e and e.message.contains("Choose a PNG")
    for _ in 1..=4 { attach(ann, number) }
    expect attach(ann, number) fails e and e.message == "A fault can have up to 4 screenshots."
    expect page_of(bo, other).screenshot_ids.is_empty()
    removing = Server.screenshots.remove(page_of(bo, number).screenshot_ids[0])
    expect bo.send(removing) fails e and e.kind is :forbidden
  })
}

test "of six screenshots that are sent at once, four are kept" (delays: List<Delay>) {
  play(() => {
    ann = joined("ann")
    number = post(ann, "Login loops")
    simulate(only: [], () => {
      refusals = tasks.map_index(6, i => {
        hold_back(delays, i)
        attach(ann, number) catch e { return some(e.message) }
        none
      })

      expect refusals.filter_map(it => it)
        == List.filled(2, Text("A fault can have up to 4 screenshots."))
      expect page_of(ann, number).screenshot_ids.size == 4
    })
  })
}
