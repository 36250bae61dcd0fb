// What a learner is asked when they uncheck a lesson.
import tasks
import test_tabs { BrowserTab, css }
import server/scenarios { wait }
import ./helpers/authors { publish_draft }
import ./helpers/learners { enrolled }
import ./helpers/sample_courses { emergencies }
import ./helpers/screens { open_course }
import ./main { play }

with scenarios

fn is_asking(tab: BrowserTab) -> Bool { tab.is_visible(css("dialog")) }

test "a graduate is asked before an untick takes their finish, and can cancel" with test_tabs {
  play(() => {
    bo = enrolled("bo", emergencies(), ["CPR", "Burns"])
    finish = bo.progress().finish
    wait(24h)
    tab = open_course(bo)
    tab.click("Done: Burns")
    expect bo.progress().finish == finish
    expect tab.texts(css("dialog :is(h2, p)")) == [
      "Uncheck Burns?",
      "You'll no longer have finished this course. If a new edition comes out before you finish again, it may ask more of you.",
    ]
    expect tab.is_focused("Cancel")  // so that a second slip of the keyboard doesn't agree
    if each(true, false) { tab.click("Cancel") } else { tab.press("escape") }
    expect tab.is_checked("Done: Burns") and tab.is_visible("Edition 1, Mar 1, 2027")
    expect bo.progress().finish == finish

    tab.click("Done: Burns")
    tab.click("Uncheck")
    expect not tab.is_checked("Done: Burns")
    expect tab.texts(css(".stats dd"))
      == ["Studying", "1 of 2", "0 credited, 1 checked off", "30 min"]
    tab.click("Done: CPR")
    expect not is_asking(tab) and bo.progress().minutes_left == 120
  })
}

test "a screen that doesn't yet show the finish asks too" with test_tabs {
  play(() => {
    bo = enrolled("bo", emergencies(), ["CPR"])
    phone = open_course(bo)
    phone.set_network(:offline)
    bo.check_off("Burns")
    finish = bo.progress().finish
    expect phone.is_visible("Studying")
    phone.click("Done: CPR")
    phone.set_network(:ok)
    wait(1m)
    expect finish is not none and bo.progress().finish == finish
    phone.click("Uncheck")
    expect bo.progress().finish is none and bo.progress().minutes_left == 90
  })
}

test "an untick in a later edition asks nothing, since the finish stays" with test_tabs {
  play(() => {
    ann = emergencies()
    bo = enrolled("bo", ann, ["CPR", "Burns"])
    ann.add("AED", 20, "AED")
    publish_draft(ann)
    tab = open_course(bo)
    for _ in 0..2 { tab.click("Done: AED") }
    expect not is_asking(tab) and not tab.is_checked("Done: AED")
    expect bo.journey().history.size == 2 and bo.progress().finish?.edition == 1
  })
}

test "an answer that a new edition has overtaken changes nothing" with test_tabs {
  play(() => {
    ann = emergencies()
    bo = enrolled("bo", ann, ["CPR", "Burns"])
    tab = open_course(bo)
    tab.click("Done: Burns")
    ann.add("AED", 20, "AED")
    publish_draft(ann)
    wait(5s)
    tab.click("Uncheck")
    expect tab.has_text(css("body"), "This course has a new edition, so that wasn't saved.")
    expect bo.progress().finish?.edition == 1
  })
}

test "quick clicks on a slow network take no finish unasked" with test_tabs {
  play(() => {
    bo = enrolled("bo", emergencies(), ["CPR", "Burns"])
    finish = bo.progress().finish
    tab = open_course(bo)
    tab.set_network(:late_request(1s))
    tab.click("Done: Burns")
    second = each("Burns", "CPR")
    tab.click("Done: {second}")
    wait(10s)

    // Someone who has checked the box again has nothing to decide.
    expect is_asking(tab) == (second == "CPR")
    while is_asking(tab) { tab.click("Cancel") }
    expect tab.is_checked("Done: Burns") and tab.is_checked("Done: CPR")
    expect bo.progress().finish == finish
  })
}

test "of two unticks at once that only take the finish together, one is refused" {
  play(() => {
    ann = emergencies()
    ann.add("Recap", 10, "CPR,Burns")
    publish_draft(ann)
    bo = enrolled("bo", ann, ["CPR", "Burns", "Recap"])
    racers = ["CPR", "Recap"].map(title => bo.tick(title, false))
    replies = simulate(only: [], () => tasks.map_index(2, i => bo.client.post_call(racers[i])))
    expect replies.map(reply => reply.status()).sorted() == [200, 400]
    expect bo.progress().finish?.edition == 2
  })
}
