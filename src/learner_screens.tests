import test_tabs { css }
import server/scenarios { wait }
import ./helpers/accounts { joined }
import ./helpers/authors { publish_courses, publish_draft, start_course }
import ./helpers/learners { enrolled }
import ./helpers/sample_courses { barista_basics, barista_lessons, reorganize }
import ./helpers/screens { open_course }
import ./main { play }

with scenarios

test "a learner finds a course, enrolls, checks off a lesson and leaves" with test_tabs {
  play(() => {
    tab = joined("bo").open_tab("/")
    expect tab.is_visible("No course has been published yet")
    _ = barista_basics()
    wait(5s)
    expect tab.texts(css(".others small")) == ["By ann · 4 lessons · 2 h 10 min"]
    tab.click("Barista basics")
    expect not tab.is_visible("Done: Latte art")
    tab.click("Enroll")
    for title in ["Latte art", "The till", "The till"] { tab.click("Done: {title}") }
    expect tab.texts(css(".stats dd"))
      == ["Studying", "1 of 4", "0 credited, 1 checked off", "1 h 40 min"]
    expect not tab.is_visible(css(".edition-notice"))
    tab.click("Learn")
    expect tab.texts(css(".taking .figures > *")) == ["1 of 4 covered", "1 h 40 min left"]
    tab.click("Barista basics")
    tab.click("Leave course")
    tab.click("Leave")
    expect tab.is_visible("Enroll")
  })
}

test "a learner's own courses are always listed, and the others 30 at a time" with test_tabs {
  play(() => {
    ann = barista_basics()
    bo = enrolled("bo", ann, [])
    publish_courses(ann.client, 30)
    tab = bo.client.open_tab("/")
    expect tab.count(css(".others h3")) == 30 and not tab.is_visible("Older courses")

    amy = barista_basics(name: "amy")
    reorganize(amy)
    publish_draft(amy)
    wait(5s)
    expect tab.texts(css(".taking small")) == ["By ann · 4 lessons · 2 h 10 min"]
    expect tab.texts(css(".others h3")) == ["Barista basics"] + List.filled_by(29, i => "{30 - i}")
    tab.click("Older courses")
    expect tab.texts(css(".others h3")) == ["1"] and not tab.is_visible("Older courses")
    tab.click("Newest courses")
    expect tab.count(css(".others h3")) == 30
  })
}

test "the updated path names the finished lessons behind each credit" with test_tabs {
  play(() => {
    ann = barista_basics()
    bo = enrolled("bo", ann, ["Pulling espresso"])
    wait(24h)
    bo.check_off("Steaming milk")
    tab = open_course(bo)
    reorganize(ann)
    publish_draft(ann, note: "Shorter lessons.")
    wait(5s)
    expect tab.texts(css(".edition-notice p")) == [
      "Edition 2 came out on Mar 2, 2027. Your path shows what your finished lessons count toward.",
      "ann: “Shorter lessons.”",
    ]
    expect tab.texts(css(".step.credited h3")) == ["Dialing in", "The perfect shot"]
    expect tab.texts(css(".step .minutes")) == ["35 min", "30 min", "50 min", "20 min"]
    expect tab.texts(css(".step.next h3")) == ["Milk drinks"]
    expect tab.texts(css(".skill.missing")) == ["Pouring", "Oat milk"]
    expect tab.texts(css(".sources p")) == [
      "Pulling espresso covered Grinding and Dosing (edition 1)",
      "Pulling espresso covered Tamping (edition 1)",
      "Steaming milk covered Steaming (edition 1)",
      "Still to learn: Pouring",
    ]

    tab.click("Done: Plant milks")
    expect tab.texts(css(".stats dd"))
      == ["Studying", "3 of 4", "2 credited, 1 checked off", "50 min"]
    expect tab.texts(css(".history span")) == ["Plant milks", "Steaming milk", "Pulling espresso"]
    expect tab.texts(css(".history small"))
      == ["Edition 2 · Mar 2, 2027", "Edition 1 · Mar 2, 2027", "Edition 1 · Mar 1, 2027"]

    whole = tab.bounding_box(css(".progress-bar")).width
    parts = tab.bounding_boxes(css(".progress-bar span"))
    expect parts.map(part => (part.width / whole * 135.0).round()) == [65.0, 20.0, 50.0]
    tab.click("Learn")
    expect tab.texts(css(".up-next")) == ["Up next Milk drinks"]
  })
}

test "a learner who hasn't begun gets the author's note on a new edition" with test_tabs {
  play(() => {
    ann = barista_basics()
    bo = enrolled("bo", ann, [])
    reorganize(ann)
    publish_draft(ann, note: "Bring oat milk.")
    expect open_course(bo).texts(css(".edition-notice p"))
      == ["Edition 2 came out on Mar 1, 2027.", "ann: “Bring oat milk.”"]
  })
}

test "every learner gets the current edition's note, whatever they've done" with test_tabs {
  play(() => {
    ann = start_course("ann")
    for title in barista_lessons[..2] { ann.add(title, 10, title) }
    publish_draft(ann, note: "Note 1")
    bo = enrolled("bo", ann, barista_lessons[..each(0..=2)])
    edition = each(1, 2)
    if edition == 2 {
      reorganize(ann)
      publish_draft(ann, note: "Note 2")
    }

    expect open_course(bo).is_visible("ann: “Note {edition}”")
  })
}

test "a graduate stays finished, and a new lesson is optional" with test_tabs {
  play(() => {
    ann = barista_basics()
    bo = enrolled("bo", ann, barista_lessons)
    wait(48h)
    reorganize(ann)
    publish_draft(ann)
    tab = bo.client.open_tab("/")
    expect tab.texts(css(".figures > *")) == ["3 of 4 covered", "Finished"]
    expect not tab.is_visible("Up next")
    tab.click("Barista basics")
    expect tab.texts(css(".step .badge")) == ["Credited", "Credited", "Credited", "Optional"]
    expect tab.texts(css(".stats dd")) == [
      "Finished",
      "Edition 1, Mar 1, 2027",
      "3 of 4",
      "3 credited, 0 checked off",
      "0 min",
      "20 min optional",
    ]
    tab.click("Took it anyway: Dialing in")
    expect tab.is_visible("2 credited, 1 checked off")
  })
}

test "a tick that a new edition overtakes is refused, and the learner is told" with test_tabs {
  play(() => {
    ann = barista_basics()
    bo = enrolled("bo", ann, [])
    ann.remove("The till")
    tab = open_course(bo)
    tab.set_network(:late_request(5s))
    tab.click("Done: Latte art")
    expect tab.is_checked("Done: Latte art")
    publish_draft(ann)
    wait(15s)
    expect tab.has_text(css("body"), "This course has a new edition, so that wasn't saved.")
    expect not tab.is_checked("Done: Latte art") and bo.journey().history.is_empty()
  })
}

test "a tick is saved once, whatever the network does" with test_tabs {
  play(() => {
    bo = enrolled("bo", barista_basics(), [])
    tab = open_course(bo)
    tab.set_network(each(:lost_request(1), :lost_reply(1), :repeat(5s)))
    tab.click("Done: Latte art")
    wait(45s)
    expect tab.is_checked("Done: Latte art") and bo.journey().history.size == 1
  })
}
