import test_tabs { css }
import server/scenarios { wait }
import ./drafting { Author }
import ./learning { enrolled, every_lesson }
import ./main { play }
import ./publishing { reorganize, running_course }

with scenarios

// Bo is partway through, Cy has finished, Di hasn't begun, and Ed and Flo have one lesson left.
fn course_with_class() -> Author {
  ann = running_course()
  _ = enrolled("cy", ann, every_lesson)
  _ = enrolled("bo", ann, ["Pulling espresso", "Steaming milk"])
  _ = enrolled("di", ann, [])
  _ = enrolled("ed", ann, every_lesson[..3])
  flo = enrolled("flo", ann, every_lesson[2..])
  wait(3h)
  flo.check_off("Steaming milk")
  wait(2h)
  ann
}

test "an author sees how far each learner has come" with test_tabs {
  play(() => {
    ann = course_with_class()
    tab = ann.client.open_tab("/teach")
    expect tab.texts(css(".course-card .row > *")) == ["Edition 1 is live", "5 learners"]
    tab.click("Barista basics")
    expect tab.texts(css(".stats dd")) == ["5", "1", "3", "1"]
    expect tab.texts(css("td .name")) == ["bo", "cy", "di", "ed", "flo"]
    expect tab.texts(css("td .end"))
      == ["45 min left", "Finished", "2 h 10 min left", "15 min left", "1 h left"]
    expect tab.texts(css("td:nth-child(3)"))
      == ["5 hours ago", "5 hours ago", "Nothing yet", "5 hours ago", "2 hours ago"]
    expect tab.texts(css("td:nth-child(4)"))[..2] == ["Not yet", "Edition 1, Mar 1, 2027"]
    tab.click("Progress")
    expect tab.texts(css("td .name")) == ["cy", "ed", "bo", "flo", "di"]
    tab.type("Find a learner", "fl")
    expect tab.texts(css("td .name")) == ["flo"]
  })
}

test "an author compares a learner's paths under both editions" with test_tabs {
  play(() => {
    ann = course_with_class()
    reorganize(ann)
    tab = ann.client.open_tab("/teach/{ann.course_id}")
    tab.click("See flo's path")
    expect tab.texts(css(".current .figures > *")) == ["3 of 4 covered", "1 h left"]
    expect tab.texts(css(".drafted .figures > *")) == ["1 of 4 covered", "1 h 25 min left"]
    expect tab.texts(css(".drafted .sources p"))
      == ["Latte art covered Pouring (edition 1)", "Steaming milk covered Steaming (edition 1)"]
    tab.click("Close")
    expect not tab.is_visible(css("dialog"))
  })
}
