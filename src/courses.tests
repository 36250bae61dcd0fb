import test_tabs { css, open_tab }
import server/scenarios { anonymous, wait }
import ../share/syllabus { Lesson }
import ./helpers/accounts { join_by_form, joined }
import ./helpers/authors { start_course }
import ./helpers/screens { open_studio }
import ./main { play }

test "an author starts a course, and only she has it in her list" with scenarios, test_tabs {
  play(() => {
    tab = open_tab("/teach")
    join_by_form(tab, "ann")
    expect tab.is_visible("You haven't written a course yet")
    tab.click("New course")
    tab.type("Title", " ")
    tab.click("Create course")
    expect tab.is_visible("Enter a title of up to 120 characters.")
    tab.type("Title", "Espresso")
    tab.click("Create course")
    tab.visit("/teach")
    expect tab.texts(css(".course-card h3")) == ["Espresso"]
    expect joined("bo").send(Server.courses.mine()).is_empty()
    expect anonymous().send(Server.courses.mine()) fails e and e.kind is :signed_out
  })
}

test "an author revises and renames a course, and deletes it" with scenarios, test_tabs {
  play(() => {
    ann = start_course("ann")
    ann.add("Latte art", 30, "Pouring")
    tab = ann.client.open_tab("/teach")
    tab.click("Barista basics")
    for label in ["Change Latte art", "Remove…", "Remove"] { tab.click(label) }
    tab.click("Edit details")
    tab.type("Title", "Coffee")
    tab.click("Save")
    expect tab.texts(css("h1")) == ["Coffee"]
    tab.click("Delete course")
    tab.click("Delete")
    expect tab.is_visible("You haven't written a course yet")
  })
}

test "a Delete that arrives late doesn't take a lesson that was added since"
    with scenarios, test_tabs {
  play(() => {
    ann = start_course("ann")
    tab = open_studio(ann, :draft)
    tab.click("Delete course")
    tab.set_network(:late_request(5s))
    tab.click("Delete")
    ann.add("Latte art", 30, "Pouring")
    wait(15s)
    expect ann.titles() == ["Latte art"] and tab.has_text(css("body"), "has changed since")
  })
}

// Each has the clicks that lead to the question, and the one that answers it.
const ways_to_drop_a_lesson: List<(List<Text>, Text)> = [
  (["Change Latte art", "Remove…"], "Remove"),
  (["Discard changes"], "Discard"),
  (["Delete course"], "Delete"),
]

test "nothing drops a lesson that's been edited since it asked, until it's told again"
    with scenarios, test_tabs {
  play(() => {
    ann = start_course("ann")
    ann.add("Latte art", 30, "Pouring")
    tab = open_studio(ann, :draft)
    (clicks, answer) = ways_to_drop_a_lesson[each(0..3)]
    for label in clicks { tab.click(label) }

    was = ann.lesson("Latte art")
    edited = Lesson { ..was, notes: "Bring a jug." }
    _ = ann.client.send(Server.drafting.update_lesson(ann.course_id, was.id, Edit.of(was, edited)))
    wait(each(0s, 5s))
    tab.click(answer)
    wait(5s)
    expect ann.outline().lessons == [edited]

    for label in clicks + [answer] { tab.click(label) }
    expect not ann.client.post_call(Server.drafting.workbench(ann.course_id)).contains("Latte art")
  })
}
