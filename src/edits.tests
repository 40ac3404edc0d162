// Which replies are marked as having come before a fault's last edit.
import test_tabs { BrowserTab, css }
import server/scenarios { TestClient, kill, move_clock, start }
import ./main { play }
import ./state { Fault }
import ./team {
  admin_with_lists, close_and_reopen, edit_fault, explanations_in, longer_steps, longer_title,
  page_of, post, post_seen, reply, tester, withdraw_reply,
}

with scenarios

// Says which of the log's replies are marked.
fn marks_in(tab: BrowserTab) -> List<Bool> {
  tab.texts(css(".reply")).map(text => text.contains("Before the last edit"))
}

test "replies from before the last edit are marked, and still count" with test_tabs {
  play(() => {
    _ = admin_with_lists()
    ann = tester("Ann", ["Safari, Phone, French"])
    bo = tester("Bo", ["Chrome, Phone, French", "Safari, Laptop, French"])
    _ = post_seen(ann, "Login loops", "Safari, Phone, French")
    reply(bo, 1, "Chrome, Phone, French", false)
    tab = ann.open_tab("/faults/1")
    left = explanations_in(tab)
    expect left.size == 3 and marks_in(tab) == [false, false]

    tab.click("Edit")
    tab.type(css("textarea"), "Sign in twice.")
    tab.click("Save")
    expect explanations_in(tab) == left
    reply(bo, 1, "Safari, Laptop, French", false)
    tab.reload()
    expect explanations_in(tab) == ["Safari + Phone"]
    expect marks_in(tab) == [true, true, false]

    tab.click("Edit")
    tab.click("Save")
    close_and_reopen(ann, 1)
    tab.reload()
    expect marks_in(tab) == [true, true, false]
  })
}

test "an edit that an older release saved marks the replies up to its time" {
  noon = Moment.epoch() + 12h
  posted = Fault { author_id: "ann", posted_at: Moment.epoch(), title: "Loops", steps: "Sign in." }
  edited = Fault { ..posted, edited_at: noon }
  expect [noon - 1ms, noon, noon + 1ms].map(at => edited.was_edited_after("id", at))
    == [true, true, false]
  expect not posted.was_edited_after("id", Moment.epoch())
}

// What can happen to a fault. No time passes between these, unless the clock is moved.
type Event =
  | replied
  | title_edited
  | steps_edited
  | saved_unchanged
  | closed_and_reopened
  | clock_set_back
  | clock_set_forward
  | restarted

type Events = List<Event> where 4 <= it.size <= 12

test "a reply is marked just when the title or steps have changed since, whatever the clock says" (
  events: Events,
) with test_tabs {
  set_time_limit(5m)
  play(() => {
    _ = admin_with_lists()
    own = ["Safari, Phone, French", "Chrome, Phone, French", "Safari, Laptop, French"]
    ann = tester("Ann", own)
    reply(ann, post(ann, "Login loops"), own[0], false)
    var marks: List<Bool> = [false], reply_count = 1
    for event in events {
      match event {
        :replied => {
          // She answers on each setup in turn, so the oldest reply is the one to replace.
          if marks.size == own.size {
            withdraw_reply(ann, 1, 0)
            _ = marks.remove(0)
          }

          reply(ann, 1, own[reply_count % own.size], false)
          reply_count += 1
          marks.push(false)
        }
        :title_edited => edit_fault(ann, 1, longer_title)
        :steps_edited => edit_fault(ann, 1, longer_steps)
        :saved_unchanged => edit_fault(ann, 1, it => copy it)
        :closed_and_reopened => close_and_reopen(ann, 1)
        :clock_set_back => move_clock(-1h)
        :clock_set_forward => move_clock(1h)
        :restarted => {
          kill()
          start([])
        }
      }

      if event is :title_edited | :steps_edited { marks.fill(true) }
      expect page_of(ann, 1).replies.map(it => it.is_before_edit) == marks
    }

    expect marks_in(ann.open_tab("/faults/1")) == marks
  })
}
