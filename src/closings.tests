// The record of a fault's closings and reopenings, and what stops a closing.
import test_tabs { css }
import server/scenarios { kill, start, wait }
import ./account { joined }
import ./main { play }
import ./people { invited }
import ./team { admin_with_lists, page_of, post, reply, tester }

with scenarios

test "everyone sees each closing and reopening, oldest first, even after a restart" with test_tabs {
  play(() => {
    (ann, bo, (lee, _)) = (joined("Ann"), joined("Bo"), invited("Lee", :lead))
    address = "/faults/{post(ann, "Login loops")}"
    (leads, posters, readers) = (lee.open_tab(address), ann.open_tab(address), bo.open_tab(address))
    expect not readers.is_visible("Closings and reopenings")
    leads.click("Close")
    leads.type("Outcome", "Won't fix")
    leads.type("Note (optional)", "Agreed with Risk, ref 4471")
    leads.click("Close fault")
    wait(2m)
    posters.click("Reopen")
    wait(3m)
    posters.click("Close")
    posters.click("Close fault")

    for is_restarted in [false, true] {
      if is_restarted {
        kill()
        start([])
      }

      readers.reload()
      expect readers.screen().contains("Agreed with Risk, ref 4471")
      expect readers.texts(css(".closings li")) == [
        "Lee closed it as Won't fix Agreed with Risk, ref 4471 Mar 1, 2027, 9:00 AM",
        "Ann reopened it Mar 1, 2027, 9:02 AM",
        "Ann closed it as Fixed Mar 1, 2027, 9:05 AM",
      ]
    }
  })
}

// ## New sightings

test "a new sighting stops a closing as not reproduced once, and the note stays" with test_tabs {
  play(() => {
    _ = admin_with_lists()
    (bo, (lee, _)) = (tester("Bo", ["Safari Phone French"]), invited("Lee", :lead))
    tab = lee.open_tab("/faults/{post(bo, "Login loops")}")
    tab.click("Close")
    tab.type("Outcome", "Not reproduced")
    tab.type("Note (optional)", "Tried all week.")
    reply(bo, 1, "Safari Phone French", true)
    tab.click("Close fault")
    expect page_of(bo, 1).closure is none
    expect tab.has_text(css("dialog [role=alert]"), "still open, because of a new sighting")
    expect tab.texts(css("dialog .reply-line")) == ["Bo sees it on Safari Phone French"]
    expect tab.value("Note (optional)") == "Tried all week."

    tab.click("Close fault")
    expect tab.texts(css(".closings p")) == ["Lee closed it as Not reproduced", "Tried all week."]
  })
}
