// The fields in which an author types or picks a list of skills.
import test_tabs { BrowserTab, css }
import server/scenarios
import ./drafting { Author, start_course }
import ./learning { Learner, enrolled }
import ./main { play }
import ./publishing { publish_draft }

with scenarios

const lesson_field = "Skills it teaches"

// The learner has 90 minutes left, all of them in CPR.
fn first_aid_under_way() -> (Author, Learner) {
  ann = start_course("ann", title: "First aid")
  ann.add("CPR", 90, "Compresions")
  ann.add("Breathing", 50, "Head tilt,Rescue breaths")
  ann.add("Burns", 20, "Cooling")
  publish_draft(ann)
  (ann, enrolled("bo", ann, ["Breathing", "Burns"]))
}

fn open_draft(author: Author, clicks: List<Text>) -> BrowserTab {
  tab = author.client.open_tab("/teach/{author.course_id}/draft")
  for label in clicks { tab.click(label) }
  tab
}

fn begin_lesson(author: Author, title: Str, minutes: Int = 10) -> BrowserTab {
  tab = open_draft(author, ["Add lesson"])
  tab.type("Title", title)
  tab.type("Minutes", "{minutes}")
  tab
}

fn enter(tab: BrowserTab, field: Str, text: Str) {
  tab.type(field, text)
  tab.press("enter")
}

test "Enter with no name typed adds no skill, so nobody finishes by it" with test_tabs {
  set_time_limit(120s)
  play(() => {
    (ann, bo) = first_aid_under_way()
    tab = begin_lesson(ann, "Wounds")
    for text in each<List<Text>>(["Bandaging,"], ["Bandaging;"], ["Bandaging", " "]) {
      enter(tab, lesson_field, text)
    }

    tab.click("Add to draft")
    expect ann.lesson("Wounds").skills == ["Bandaging"]
    publish_draft(ann)
    expect bo.progress().minutes_left == 100
    bo.check_off("Wounds")
    expect bo.progress().minutes_left == 90 and bo.progress().finish is none
  })
}

test "Enter after a pasted list adds nothing more, unless she moves to a suggestion"
    with test_tabs {
  set_time_limit(120s)
  play(() => {
    (ann, _) = first_aid_under_way()
    tab = begin_lesson(ann, "Wounds")
    tab.click(lesson_field)
    tab.paste(lesson_field, "Bandaging, Slings,")
    moves = each(false, true)
    if moves {
      for _ in 0..2 {
        if tab.texts(css("[role=option][aria-selected=true]")) != ["Cooling"] {
          tab.press("arrowdown")
        }
      }
    }

    tab.press("enter")
    tab.click("Add to draft")
    picked: List<Text> = if moves { ["Cooling"] } else { [] }
    expect ann.lesson("Wounds").skills == ["Bandaging", "Slings"] + picked
  })
}

test "erasing a skill's text and pressing Enter just removes it" with test_tabs {
  play(() => {
    (ann, _) = first_aid_under_way()
    tab = open_draft(ann, ["Change Breathing", "Edit…", "Head tilt"])
    enter(tab, lesson_field, "")
    tab.click("Save")
    expect ann.lesson("Breathing").skills == ["Rescue breaths"]
  })
}
