import test_tabs { css }
import server/scenarios { wait }
import ../share/syllabus { Lesson }
import ./helpers/authors { Author, publish_draft, start_course }
import ./helpers/learners { Learner, enrolled }
import ./helpers/sample_courses { barista_basics, barista_lessons, first_aid_under_way, reorganize }
import ./helpers/screens { changes_in, notices, open_course, open_studio }
import ./learning
import ./main { play }

with scenarios

// Bo is partway through, Cy has finished, Di hasn't begun, and Ed and Flo have one lesson left.
fn course_with_class() -> Author {
  ann = barista_basics()
  _ = enrolled("cy", ann, barista_lessons)
  _ = enrolled("bo", ann, ["Pulling espresso", "Steaming milk"])
  _ = enrolled("di", ann, [])
  _ = enrolled("ed", ann, barista_lessons[..3])
  flo = enrolled("flo", ann, barista_lessons[2..])
  wait(3h)
  flo.check_off("Steaming milk")
  wait(2h)
  ann
}

test "an author sees how far each learner has come" with test_tabs {
  play(() => {
    ann = course_with_class()
    tab = ann.client.open_tab("/teach")
    expect tab.texts(css(".course-card .row > *")) == ["Edition 1 is live", "5 learners"]
    tab.click("Barista basics")
    expect tab.texts(css(".stats dd")) == ["5", "1", "3", "1"]
    expect tab.texts(css("td .name")) == ["bo", "cy", "di", "ed", "flo"]
    expect tab.texts(css("td .end"))
      == ["45 min left", "Finished", "2 h 10 min left", "15 min left", "1 h left"]
    expect tab.texts(css("td:nth-child(3)"))
      == ["5 hours ago", "5 hours ago", "Nothing yet", "5 hours ago", "2 hours ago"]
    expect tab.texts(css("td:nth-child(4)"))[..2] == ["Not yet", "Edition 1, Mar 1, 2027"]
    tab.click("Time left")
    expect tab.texts(css("td .name")) == ["cy", "ed", "bo", "flo", "di"]
    tab.type("Find a learner", "fl")
    expect tab.texts(css("td .name")) == ["flo"]

    // Someone whose work is all in an earlier edition has still started.
    reorganize(ann)
    publish_draft(ann)
    tab.reload()
    expect tab.texts(css(".stats dd")) == ["5", "1", "3", "1"]
  })
}

test "an author compares a learner's paths under both editions" with test_tabs {
  play(() => {
    ann = course_with_class()
    reorganize(ann)
    tab = open_studio(ann, :learners)
    tab.click("See flo's path")
    expect tab.texts(css(".current .figures > *")) == ["3 of 4 covered", "1 h left"]
    expect tab.texts(css(".drafted .figures > *")) == ["1 of 4 covered", "1 h 25 min left"]
    expect tab.texts(css(".drafted .sources p"))
      == ["Latte art covered Pouring (edition 1)", "Steaming milk covered Steaming (edition 1)"]
    tab.click("Close")
    expect not tab.is_visible(css("dialog"))
  })
}

test "the preview has each learner's credit and time left under both editions" with test_tabs {
  play(() => {
    ann = course_with_class()
    reorganize(ann)
    tab = open_studio(ann, :learners)
    tab.click("Preview")
    expect tab.texts(css("td .name")) == ["bo", "flo", "di", "ed", "cy"]
    expect tab.texts(css("td:nth-child(2) .figures span"))
      == ["2 of 4 covered", "3 of 4 covered", "0 of 4 covered", "3 of 4 covered", "4 of 4 covered"]
    expect tab.texts(css("td:nth-child(2) .end"))
      == ["45 min left", "1 h left", "2 h 10 min left", "15 min left", "Finished"]
    expect tab.texts(css("td:nth-child(3) .figures span"))
      == ["2 of 4 covered", "1 of 4 covered", "0 of 4 covered", "3 of 4 covered", "3 of 4 covered"]
    expect tab.texts(css("td:nth-child(3) .end"))
      == ["1 h 10 min left", "1 h 25 min left", "2 h 15 min left", "20 min left", "Finished"]
    expect tab.texts(css("td .badge"))
      == ["25 min more", "25 min more", "5 min more", "5 min more", "Stays finished"]
    expect tab.texts(css(".stats dd")) == ["4", "0", "0", "0", "1"]
  })
}

test "the preview says who would finish if a lesson were dropped" with test_tabs {
  play(() => {
    ann = course_with_class()
    tab = open_studio(ann, :preview)
    expect tab.is_visible("The draft is the same as the current edition.")
    expect not tab.is_visible("Publish…")
    ann.remove("The till")
    wait(5s)
    expect tab.texts(css("td .name")) == ["cy", "flo", "bo", "di", "ed"]
    expect tab.texts(css("td .badge"))
      == ["Stays finished", "No change", "15 min less", "15 min less", "Would finish"]
    expect tab.texts(css(".stats dd")) == ["0", "2", "1", "1", "1"]
  })
}

test "a learner finishes while the author is writing her note, and stays finished" with test_tabs {
  play(() => {
    ann = barista_basics()
    learner = open_course(enrolled("ed", ann, barista_lessons[..3]))
    reorganize(ann)
    author = open_studio(ann, :preview)
    expect author.texts(css("td .badge")) == ["5 min more"]
    author.click("Publish…")
    author.type("Note to learners", "Now with oat milk.")
    learner.click("Done: The till")
    author.set_network(each(:ok, :lost_reply(1)))
    author.click("Publish")
    wait(45s)
    expect author.is_visible("Edition 2 is live") and author.texts(css("td .end")) == ["Finished"]
    expect learner.has_text(css(".edition-notice"), "You've finished this course")
    expect learner.is_visible("ann: “Now with oat milk.”")
  })
}

test "Publish is stopped once if the draft changes in another tab" with test_tabs {
  play(() => {
    ann = barista_basics()
    ann.remove("The till")
    tab = open_studio(ann, :preview)
    tab.click("Publish…")
    ann.remove("Latte art")
    wait(5s)
    tab.click("Publish")
    expect tab.has_text(css("body"), "has changed since") and ann.outline().number == 2
    tab.click("Publish")
    expect ann.outline().number == 3
  })
}

test "the map joins the lessons that share skills, before and after publishing" with test_tabs {
  play(() => {
    ann = barista_basics()
    reorganize(ann)
    tab = open_studio(ann, :preview)
    if each(false, true) {
      publish_draft(ann)
      tab.click("Editions")
      expect tab.texts(css(".edition hgroup p")) == [
        "Published Mar 1, 2027 · 4 lessons · 2 h 15 min",
        "Published Mar 1, 2027 · 4 lessons · 2 h 10 min",
      ]
    }

    ribbons =
      List.filled_by(tab.count(css(".ribbons path")), i => css(".ribbons path:nth-child({i + 1})"))
    expect ribbons.filter_map(ribbon => tab.attribute(ribbon, "d")) == [
      "M0 5 C50 5 50 5 100 5",
      "M0 5 C50 5 50 15 100 15",
      "M0 15 C50 15 50 25 100 25",
      "M0 25 C50 25 50 25 100 25",
    ]
    expect ribbons.filter_map(ribbon => tab.attribute(ribbon, "stroke-width"))
      == ["14", "7", "7", "7"]
    expect tab.texts(css(".edition-map > p > *"))
      == ["Edition 1", "4 lessons · 2 h 10 min", "Edition 2", "4 lessons · 2 h 15 min"]
    expect tab.texts(css(".edition-map .badge")) == ["Dropped", "Added"]
    expect tab.texts(css(".edition-map li:nth-child(4) .badge")) == ["Dropped", "Added"]
  })
}

test "on a phone, the map marks what's dropped and added" with test_tabs {
  play(() => {
    ann = barista_basics()
    reorganize(ann)
    tab = open_studio(ann, :preview)
    tab.resize(390, 800)
    _ = tab.bounding_box(css(".edition-map"))  // so that this runs in a browser with layout
    expect tab.texts(css(".edition-map .badge")) == ["Dropped", "Added"]
  })
}

test "the preview's headings have no sort ranks" with test_tabs {
  play(() => {
    ann = course_with_class()
    reorganize(ann)
    tab = open_studio(ann, :preview)
    expect tab.texts(css("th")) == ["Learner", "Now, in edition 1", "In edition 2", "Change"]
  })
}

test "the keyboard can read a lesson that the map cuts short" with test_tabs {
  play(() => {
    ann = barista_basics()
    reorganize(ann)
    publish_draft(ann)
    tab = open_studio(ann, :editions)
    tab.focus("Editions")
    for _ in 0..3 {
      if not tab.is_focused(css(".earlier li:first-child")) { tab.press("tab") }
    }

    wait(1s)
    expect tab.is_visible("Pulling espresso: Grinding, Dosing, and Tamping")
  })
}

test "on every screen of a course, whatever has a tooltip can take the focus" with test_tabs {
  play(() => {
    ann = course_with_class()
    ann.remove("The till")
    publish_draft(ann)
    reorganize(ann)
    id = ann.course_id
    studio = ["", "/draft", "/preview", "/editions"].map(section => "/teach/{id}{section}")
    for path in studio + ["/", "/teach", "/courses/{id}"] {
      tab = ann.client.open_tab(path)
      expect tab.count(css("[data-tip]:not(a):not(button):not([tabindex='0'])")) == 0
      tab.close()
    }
  })
}

test "every screen of a course has the same badges on a phone, and each fits" with test_tabs {
  set_time_limit(120s)
  play(() => {
    ann = course_with_class()
    ann.remove("The till")
    publish_draft(ann)
    reorganize(ann)
    id = ann.course_id
    tab = ann.client.open_tab("/")
    for section in ["", "/draft", "/preview", "/editions"] {
      tab.visit("/teach/{id}{section}")
      tab.resize(1280, 800)
      badges = tab.texts(css(".badge"))
      tab.resize(320, 700)
      expect tab.texts(css(".badge")) == badges
      expect tab.bounding_boxes(css(".badge")).all(box => box.x + box.width <= 320.0)
    }
  })
}

test "however a table of learners is sorted, its headings have just their labels" with test_tabs {
  play(() => {
    ann = course_with_class()
    reorganize(ann)
    tab = open_studio(ann, each(:learners, :preview))
    tab.key_down("shift")
    for number in 1..=4 {
      tab.click(css("th:nth-child({number}) button"))
      expect tab.texts(css("th")) == tab.texts(css("th span"))
    }
  })
}

test "editions are shown five at a time, each beside the one before it" with test_tabs {
  play(() => {
    ann = barista_basics()
    for number in 2..=7 {
      ann.add("Part {number}", 10, "Pouring")
      publish_draft(ann)
    }

    tab = open_studio(ann, :editions)
    expect tab.texts(css(".edition-map > p strong"))
      == [6, 7, 5, 6, 4, 5, 3, 4, 2, 3].map(number => "Edition {number}")
    tab.click("Earlier editions")
    expect tab.texts(css(".edition h2")) == ["Edition 2", "Edition 1"]
    expect not tab.is_visible("Earlier editions")
    tab.click("Latest editions")
    expect tab.count(css(".edition")) == 5
  })
}

test "an author previews and publishes a first edition" with test_tabs {
  play(() => {
    ann = start_course("ann")
    ann.add("Latte art", 30, "Pouring")
    tab = open_studio(ann, :draft)
    tab.click("Preview and publish")
    expect tab.texts(css(".lesson h3")) == ["Latte art"]
    tab.click("Publish…")
    tab.click("Publish")
    expect tab.is_visible("Edition 1 is live") and tab.is_visible("Nobody has enrolled yet")
    expect not tab.is_visible("Delete course")
    tab.click("Learner's view")
    expect tab.is_visible("Enroll")
  })
}

test "an author can be one of her own learners, and a new title needs no edition" with test_tabs {
  play(() => {
    (ann, bo) = first_aid_under_way()
    ann.client.send(Server.learning.enroll(ann.course_id))
    Learner { client: ann.client, course_id: ann.course_id }.check_off("CPR")
    tab = ann.client.open_tab("/teach")
    expect tab.is_visible("2 learners")
    tab.click("First aid")
    expect tab.texts(css("td .name")) == ["ann", "bo"]
    expect tab.texts(css("td .end")) == ["1 h 10 min left", "1 h 30 min left"]

    tab.click("Edit details")
    tab.type("Title", "Basic first aid")
    tab.click("Save")
    shown = bo.journey().course
    expect shown.details.title == "Basic first aid"
    expect shown.edition == 1 and shown.progress.minutes_left == 90
    tab.click("Preview")
    expect tab.is_visible("There's nothing to publish")
  })
}

test "a learner has only the current edition's note, and the Editions tab has them all"
    with test_tabs {
  play(() => {
    (ann, bo) = first_aid_under_way()
    ann.update(Lesson { ..ann.lesson("Burns"), notes: "Use water." })
    publish_draft(ann, note: "Notes added.")
    expect open_course(bo).texts(css(".edition-notice .notes")) == ["ann: “Notes added.”"]
    ann.split_skill("Compresions", ["Depth", "Rate", "Recoil"])
    publish_draft(ann)
    expect open_course(bo).count(css(".edition-notice .notes")) == 0

    tab = open_studio(ann, :editions, ["Add to draft: CPR, edition 1"])
    expect tab.texts(css(".edition:nth-child(2) .notes")) == ["“Notes added.”"]
    expect changes_in(tab) == ["Split “Compresions” into “Depth”, “Rate” and “Recoil”"]
    expect notices(tab) == ["Added “CPR” to the draft. It teaches “Depth”, “Rate”, and “Recoil”."]
  })
}
