// What an author is told before an edition finishes people.
import test_tabs { BrowserTab, css }
import server/scenarios
import ./drafting { Author }
import ./learning { Learner, enrolled }
import ./main { play }
import ./publishing { first_aid }

with scenarios

fn open_dialog(author: Author) -> BrowserTab {
  tab = author.client.open_tab("/teach/{author.course_id}/preview")
  tab.click("Publish…")
  tab
}

fn warning_in(tab: BrowserTab) -> List<Text> { tab.texts(css("dialog .alert :is(p, li)")) }

const finality = "Those finishes are final, even if a later edition brings a skill back. People who have left the course can finish this way too."

test "Publish names the dropped skills and counts who'd finish, but not who has left"
    with test_tabs {
  play(() => {
    ann = first_aid()
    var finishers: List<Learner> = [enrolled("bo", ann, ["CPR"])]
    _ = enrolled("cy", ann, [])
    if each(true, false) {
      finishers.push(enrolled("di", ann, ["CPR"]))
      finishers[1].client.send(Server.learning.leave(ann.course_id))
    }

    ann.remove("Burns")
    tab = open_dialog(ann)
    expect warning_in(tab)
      == ["This edition drops 1 skill:", "Burns", "1 enrolled learner would finish.", finality]
    tab.click("Publish")
    for learner in finishers { expect learner.progress().finish?.edition == 2 }
  })
}

test "Publish gives no warning if the lessons have only been moved" with test_tabs {
  play(() => {
    ann = first_aid()
    _ = enrolled("bo", ann, ["CPR"])
    ann.client.send(Server.drafting.move_lesson(ann.course_id, ann.lesson("CPR").id, none))
    tab = open_dialog(ann)
    expect tab.is_visible("Publish edition 2?") and warning_in(tab).is_empty()
  })
}
