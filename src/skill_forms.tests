// The dialogs that rename, split and combine skills.
import test_tabs { BrowserTab, css }
import server/scenarios { wait }
import ./helpers/sample_courses { life_support }
import ./helpers/screens { combine_field, enter, lesson_field, open_studio, parts_field }
import ./main { play }

with scenarios

fn taught_in(tab: BrowserTab) -> List<Text> { tab.texts(css(".lesson .skill")) }

test "an author renames a skill, and its old name is no longer suggested or taken" with test_tabs {
  play(() => {
    tab = open_studio(life_support(), :draft, ["Change skills", "Rename a skill…"])
    tab.type("Skill", "compr")
    tab.click(css("[role=option]"))
    tab.type("New name", "head  TILT")
    tab.click("Rename")
    expect tab.is_visible("This course already has a skill called “Head tilt”.")
    tab.type("New name", " Compressions,  hard ")
    tab.click("Rename")
    expect taught_in(tab) == ["Compressions, hard", "Head tilt", "Rescue breaths"]

    tab.click("Add lesson")
    tab.type("Title", "More")
    tab.type("Minutes", "5")
    tab.type(lesson_field, "Compres")
    expect tab.texts(css("[role=option]")) == ["Compres", "Compressions, hard"]
    enter(tab, lesson_field, "compresions")
    tab.click("Add to draft")
    expect tab.is_visible("“Compresions” can't be used, since it became “Compressions, hard”.")
  })
}

test "a lesson with one skill offers to split it, and can then be split itself" with test_tabs {
  play(() => {
    tab = open_studio(life_support(), :draft, ["Change CPR", "Split its skill…"])
    expect tab.value("Skill") == "Compresions" and tab.is_focused(parts_field)
    enter(tab, parts_field, "Adult CPR")
    tab.click("Split")
    expect tab.is_visible("List from 2 to 10 skills.")
    tab.type(parts_field, "Child CPR")
    tab.click("Split")
    expect taught_in(tab) == ["Adult CPR", "Child CPR", "Head tilt", "Rescue breaths"]
    tab.click("Change CPR")
    expect tab.is_visible("Split in two…") and not tab.is_visible("Split its skill…")
  })
}

test "a skill can be split into ten, and no more" with test_tabs {
  set_time_limit(120s)
  play(() => {
    ann = life_support()
    tab = open_studio(ann, :draft, ["Change skills", "Split a skill…"])
    tab.type("Skill", "Head tilt")
    count = each(10, 11)
    for number in 0..count { enter(tab, parts_field, "Part {number}") }
    tab.click("Split")
    expect tab.is_visible("List from 2 to 10 skills.") == (count == 11)
    expect ann.lesson("Airway").skills.size == if count == 10 { 10 } else { 1 }
  })
}

test "an author combines just the skills that she typed, once no lesson is in the way"
    with test_tabs {
  play(() => {
    ann = life_support()
    ann.add("Drinks", 10, "Steaming,Tea,Head tilt")
    tab = open_studio(ann, :draft, ["Change skills", "Combine skills…"])
    for name in ["tea", "Head tilt"] { enter(tab, combine_field, name) }
    tab.type("New name", "Sipping")
    tab.click("Combine")
    expect tab.has_text(css("dialog"), "“Airway” teaches only some of those skills.")
    ann.remove("Airway")
    tab.click("Combine")
    expect taught_in(tab) == ["Compresions", "Rescue breaths", "Steaming", "Sipping"]
  })
}

test "a change whose reply is lost is made once" with test_tabs {
  play(() => {
    ann = life_support()
    tab = open_studio(ann, :draft, ["Change skills", "Rename a skill…"])
    tab.type("Skill", "Compresions")
    tab.type("New name", "Compressions")
    tab.set_network(:lost_reply(1))
    tab.click("Rename")
    wait(1m)
    expect not tab.is_visible(css("dialog")) and ann.outline().changes.size == 1
  })
}
