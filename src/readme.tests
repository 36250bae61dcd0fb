// The example in README.md, click by click, with each figure that it gives.
import test_tabs { BrowserTab, css, open_tab }
import server/scenarios { wait }
import ./helpers/accounts { join_by_form }
import ./helpers/screens { enter, lesson_field }
import ./main { play }

const lessons: List<(Text, Text, Text)> = [
  ("Breathing", "50", "Head tilt, Rescue breaths"),
  ("CPR", "90", "Compressions"),
  ("Burns", "20", "Cooling"),
]

fn write_course(ann: BrowserTab) {
  for label in ["Teach", "New course"] { ann.click(label) }
  ann.type("Title", "First aid")
  ann.click("Create course")
  for (title, minutes, skills) in lessons {
    ann.click("Add lesson")
    ann.type("Title", title)
    ann.type("Minutes", minutes)
    enter(ann, lesson_field, skills)
    ann.click("Add to draft")
  }
}

fn split_and_merge(ann: BrowserTab) {
  for label in ["Draft", "Change Breathing", "Split in two…"] { ann.click(label) }
  ann.type("First lesson", "Airway")
  ann.type("Second lesson", "Breaths")
  ann.type("Its minutes", "20")
  for label in ["Rescue breaths", "Split"] { ann.click(label) }

  for label in ["Change Breaths", "Merge with the next…"] { ann.click(label) }
  ann.type("Title", "Full CPR")
  ann.click("Merge")
}

test "the example in README.md runs as it's shown" with scenarios, test_tabs {
  set_time_limit(120s)
  play(() => {
    ann = open_tab("/")
    join_by_form(ann, "Ann")
    write_course(ann)
    expect ann.is_visible("3 lessons · 2 h 40 min · Only you can see this")
    for label in ["Preview and publish", "Publish…", "Publish"] { ann.click(label) }
    expect ann.is_visible("Edition 1 is live")

    bo = open_tab("/", browser: "private window")
    join_by_form(bo, "Bo")
    for label in ["First aid", "Enroll", "Done: Breathing"] { bo.click(label) }
    expect bo.texts(css(".stats dd"))
      == ["Studying", "1 of 3", "0 credited, 1 checked off", "1 h 50 min"]

    split_and_merge(ann)
    expect ann.texts(css(".lesson h3")) == ["Airway", "Full CPR", "Burns"]
    expect ann.texts(css(".lesson .minutes")) == ["30 min", "1 h 50 min", "20 min"]

    ann.click("Preview and publish")
    expect ann.texts(css("th")) == ["Learner", "Now, in edition 1", "In edition 2", "Change"]
    expect ann.texts(css("td :is(.name, .figures > *, .badge)")) == [
      "Bo", "1 of 3 covered", "1 h 50 min left", "1 of 3 covered", "2 h 10 min left", "20 min more",
    ]

    for label in ["Publish…", "Publish"] { ann.click(label) }
    wait(5s)
    expect bo.texts(css(".stats dd"))
      == ["Studying", "1 of 3", "1 credited, 0 checked off", "2 h 10 min"]
    expect bo.texts(css(".step.credited h3")) == ["Airway"]
    expect bo.texts(css(".sources p")) == [
      "Breathing covered Head tilt (edition 1)",
      "Breathing covered Rescue breaths (edition 1)",
      "Still to learn: Compressions",
    ]
  })
}
