import test_tabs { css, open_tab }
import server/scenarios { anonymous, wait }
import ./account { join_by_form, joined }
import ./drafting { start_course }
import ./main { play }

test "an author starts a course, and only she has it in her list" with scenarios, test_tabs {
  play(() => {
    tab = open_tab("/teach")
    join_by_form(tab, "ann")
    expect tab.is_visible("You haven't written a course yet")
    tab.click("New course")
    tab.type("Title", " ")
    tab.click("Create course")
    expect tab.is_visible("Enter a title of up to 120 characters.")
    tab.type("Title", "Espresso")
    tab.click("Create course")
    tab.visit("/teach")
    expect tab.texts(css(".course-card h3")) == ["Espresso"]
    expect joined("bo").send(Server.courses.mine()).is_empty()
    expect anonymous().send(Server.courses.mine()) fails e and e.kind is :signed_out
  })
}

test "an author renames a course, and deletes it" with scenarios, test_tabs {
  play(() => {
    tab = start_course("ann").client.open_tab("/teach")
    tab.click("Barista basics")
    tab.click("Edit details")
    tab.type("Title", "Coffee")
    tab.click("Save")
    expect tab.texts(css("h1")) == ["Coffee"]
    tab.click("Delete course")
    tab.click("Delete")
    expect tab.is_visible("You haven't written a course yet")
  })
}

test "a Delete that arrives late doesn't take a lesson that was added since"
    with scenarios, test_tabs {
  play(() => {
    ann = start_course("ann")
    tab = ann.client.open_tab("/teach/{ann.course_id}/draft")
    tab.click("Delete course")
    tab.set_network(:late_request(5s))
    tab.click("Delete")
    ann.add("Latte art", 30, "Pouring")
    wait(15s)
    expect ann.titles() == ["Latte art"] and tab.has_text(css("body"), "has changed since")
  })
}
