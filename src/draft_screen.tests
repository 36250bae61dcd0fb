import test_tabs { BrowserTab, css }
import server/scenarios { wait }
import ../share/syllabus { Lesson }
import ./helpers/authors { Author, publish_draft, start_course }
import ./helpers/learners { enrolled }
import ./helpers/sample_courses { barista_basics, first_aid_under_way, reorganize }
import ./helpers/screens { begin_lesson, enter, lesson_field, open_studio }
import ./main { play }

with scenarios

test "an author adds a lesson, edits it and removes it" with test_tabs {
  play(() => {
    ann = start_course("ann")
    ann.add("Espresso", 50, "Tamping")
    tab = begin_lesson(ann, "Milk", minutes: 25)
    for name in ["Steaming", "tamping"] { enter(tab, lesson_field, name) }
    tab.click("Add to draft")
    expect tab.texts(css(".lesson .skill")) == ["Tamping", "Steaming", "Tamping"]
    expect tab.is_visible("2 lessons · 1 h 15 min · Only you can see this")

    tab.click("Change Milk")
    tab.click("Edit…")
    tab.type("Minutes", "120")
    enter(tab, lesson_field, "Pouring")
    tab.click("Save")
    expect tab.texts(css(".lesson .minutes")) == ["50 min", "2 h"]
    expect ann.lesson("Milk").skills == ["Steaming", "Tamping", "Pouring"]

    tab.click("Change Milk")
    tab.click("Remove…")
    tab.click("Remove")
    expect tab.texts(css(".lesson h3")) == ["Espresso"]
    tab.click("Discard changes")
    tab.click("Discard")
    expect ann.titles().is_empty()
  })
}

test "a lesson needs a skill and a length, and the form says so" with test_tabs {
  play(() => {
    ann = start_course("ann")
    tab = begin_lesson(ann, "Milk", minutes: 0)
    tab.click("Add to draft")
    expect tab.is_visible("Enter from 1 to 6,000 minutes.")
    expect tab.is_visible("List from 1 to 30 skills.")
    enter(tab, lesson_field, "x".repeat(61))
    tab.click("Add to draft")
    expect tab.has_text(css("dialog"), "Name each skill in up to 60 characters.")
    expect tab.value("Title") == "Milk" and ann.titles().is_empty()
  })
}

// Fills in every field for a new lesson, or for the one that's there. Also gives the clicks that
// open that form.
fn fill_in_lesson(ann: Author, is_new: Bool) -> (BrowserTab, List<Text>) {
  ann.add("Tea", 10, "Boiling")
  opening: List<Text> = if is_new { ["Add lesson"] } else { ["Change Tea", "Edit…"] }
  tab = open_studio(ann, :draft, opening)
  tab.type("Title", "Loose leaf")
  tab.type("Minutes", "25")
  enter(tab, lesson_field, "Steeping")
  tab.type("Notes for learners", "Bring a pot.")
  (tab, opening)
}

test "all that's entered in a lesson's form outlasts a reload or Escape, until it's saved"
    with test_tabs {
  set_time_limit(120s)
  play(() => {
    (ann, is_new) = (start_course("ann"), each(true, false))
    (tab, opening) = fill_in_lesson(ann, is_new)
    if each(true, false) { tab.reload() } else { tab.press("escape") }
    for label in opening { tab.click(label) }
    tab.click(if is_new { "Add to draft" } else { "Save" })
    saved = ann.lesson("Loose leaf")
    expect saved.minutes == 25
      and saved.skills.last() == "Steeping"
      and saved.notes == "Bring a pot."
    tab.click("Add lesson")
    expect tab.value("Title") == ""
  })
}

test "Cancel forgets what was entered in a lesson's form" with test_tabs {
  set_time_limit(120s)
  play(() => {
    is_new = each(true, false)
    (tab, opening) = fill_in_lesson(start_course("ann"), is_new)
    for label in ["Cancel"] + opening { tab.click(label) }
    expect tab.value("Title") == if is_new { "" } else { "Tea" }
  })
}

test "a lesson that's moved shows in its new place at once" with test_tabs {
  play(() => {
    ann = start_course("ann")
    for title in ["A", "B", "C"] { ann.add(title, 10, title) }
    tab = open_studio(ann, :draft)
    tab.set_network(:late_request(3s))
    tab.focus("Move A")
    for key in ["space", "arrowdown", "space"] { tab.press(key) }
    expect tab.texts(css(".lesson h3")) == ["B", "A", "C"]
    wait(5s)
    expect ann.titles() == ["B", "A", "C"]
  })
}

test "an author splits one lesson and merges two, and a learner's credit follows" with test_tabs {
  play(() => {
    ann = barista_basics()
    bo = enrolled("bo", ann, ["Pulling espresso", "Steaming milk"])
    tab = open_studio(ann, :draft)
    tab.click("Change Pulling espresso")
    tab.click("Split in two…")
    tab.type("Second lesson", "The perfect shot")
    tab.type("Its minutes", "20")
    tab.click("Split")
    expect tab.is_visible("Choose a skill for the second lesson.")
    tab.click("Tamping")
    tab.click("Split")

    tab.click("Change Steaming milk")
    tab.click("Merge with the next…")
    tab.type("Title", "Milk drinks")
    tab.click("Merge")
    expect tab.texts(css(".lesson h3"))
      == ["Pulling espresso", "The perfect shot", "Milk drinks", "The till"]
    expect tab.texts(css(".lesson .minutes")) == ["40 min", "20 min", "55 min", "15 min"]
    expect tab.texts(css(".lesson .badge")) == ["Edited", "New", "Edited"]
    expect ann.lesson("The perfect shot").skills == ["Tamping"]
    publish_draft(ann)
    expect bo.statuses() == [:credited, :credited, :to_do, :to_do]
  })
}

test "the draft says which skills are new, dropped or only repeated" with test_tabs {
  play(() => {
    ann = barista_basics()
    reorganize(ann)
    ann.add("Review", 10, "Tamping,Pouring")
    ann.add("Cocoa", 10, "Steaming,Whisking")
    tab = open_studio(ann, :draft)
    expect tab.texts(css(".skill-check h3"))
      == ["New (2)", "No longer taught (1)", "Carried over (5)"]
    expect tab.texts(css(".added .skill")) == ["Oat milk", "Whisking"]
    expect tab.texts(css(".dropped .skill")) == ["Cashing up"]
    expect tab.texts(css(".skill-check .alert")) == [
      "The lessons before “Review” teach all of its skills, so it will be credited without being taken.",
    ]

    // A skill that comes back isn't new, since some learners have it.
    publish_draft(ann)
    ann.add("Closing time", 10, "Cashing up")
    wait(5s)
    expect tab.texts(css(".skill-check h3")) == ["Carried over (8)"]
  })
}

test "a split leaves the notes with the first lesson, and merging the halves undoes it"
    with test_tabs {
  play(() => {
    (ann, _) = first_aid_under_way()
    ann.update(Lesson { ..ann.lesson("Breathing"), notes: "Look first." })
    publish_draft(ann)
    tab = open_studio(ann, :draft, ["Change Breathing", "Split in two…", "Rescue breaths"])
    tab.type("Second lesson", "Breaths")
    tab.type("Its minutes", "20")
    tab.click("Split")
    (first, second) = (ann.lesson("Breathing"), ann.lesson("Breaths"))
    expect first.minutes == 30 and first.notes == "Look first." and second.notes == ""
    expect ann.forecasts() == [(90, 90)]

    for label in ["Change Breathing", "Merge with the next…", "Merge"] { tab.click(label) }
    expect ann.lesson("Breathing").notes == "Look first."
    expect not tab.is_visible("Preview and publish") and not tab.is_visible("Discard changes")
    tab.click("Preview")
    expect tab.is_visible("The draft is the same as the current edition.")
  })
}
