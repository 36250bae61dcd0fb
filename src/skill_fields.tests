// Every field in which an author types or picks skills, in the forms that have them.
import test_tabs { BrowserTab, css }
import server/scenarios { wait }
import ../share/syllabus { Lesson, Skill, Title }
import ./drafting { LessonDetails }
import ./helpers/authors { Author, publish_draft, start_course }
import ./helpers/learners { Learner, enrolled }
import ./helpers/sample_courses {
  barista_basics, emergencies, first_aid, first_aid_under_way, life_support,
}
import ./helpers/screens {
  begin_lesson, combine_field, enter, lesson_field, open_studio, parts_field,
}
import ./main { play }

with scenarios

// ## A lesson's skills

test "a new skill whose name is part of an old one's earns nobody credit" with test_tabs {
  play(() => {
    ann = barista_basics()
    bo = enrolled("bo", ann, ["Steaming milk"])
    tab = begin_lesson(ann, "Loose leaf")
    enter(tab, lesson_field, "Tea")
    tab.click("Add to draft")
    publish_draft(ann)
    expect bo.statuses() == [:to_do, :credited, :to_do, :to_do, :to_do]
  })
}

test "a lesson gets just the skills that were typed, however like others they are" with test_tabs {
  set_time_limit(120s)
  play(() => {
    ann = start_course("ann")
    ann.add("Drinks", 50, "Mint,Iced mint")
    var typed: List<Skill> = ["Mint tea", "Mínt"]
    for from in 0..4 {
      for to in from + 1..=4 { typed.push("Mint"[from..to]) }
    }

    tab = begin_lesson(ann, "Herbs")
    ending = each("enter", "tab", ",")
    for name in typed + typed {  // Typing a name again adds nothing.
      tab.type(lesson_field, name)
      tab.press(ending)
    }

    tab.click("Add to draft")
    expect ann.lesson("Herbs").skills == typed
  })
}

test "a stray space in a skill's name costs nobody their credit" with test_tabs {
  set_time_limit(120s)
  play(() => {
    ann = emergencies()
    ann.add("Compressions", 15, "Chest compressions")
    publish_draft(ann)
    _ = enrolled("bo", ann, ["Compressions"])
    ann.remove("Compressions")
    tab = begin_lesson(ann, "Hands only")
    enter(tab, lesson_field, each("chest  compressions", "chest\u{a0}compressions"))
    tab.click("Add to draft")
    expect ann.lesson("Hands only").skills == ["Chest compressions"]
    tab.click("Preview")
    expect tab.texts(css("td:nth-child(3) .figures span")) == ["1 of 3 covered"]

    ann.add("Breathing", 15, "Rescue   breaths,Chestcompressions")
    expect ann.lesson("Breathing").skills == ["Rescue breaths", "Chestcompressions"]
  })
}

test "an existing skill can be picked from the suggestions with the keyboard" with test_tabs {
  play(() => {
    ann = barista_basics()
    tab = begin_lesson(ann, "Froth")
    tab.type(lesson_field, "tea")
    for key in ["arrowdown", "enter"] { tab.press(key) }
    tab.click("Add to draft")
    expect ann.lesson("Froth").skills == ["Steaming"]
  })
}

test "Enter with no name typed adds no skill, so nobody finishes by it" with test_tabs {
  set_time_limit(120s)
  play(() => {
    (ann, bo) = first_aid_under_way()
    tab = begin_lesson(ann, "Wounds")
    for text in each<List<Text>>(["Bandaging,"], ["Bandaging;"], ["Bandaging", " "]) {
      enter(tab, lesson_field, text)
    }

    tab.click("Add to draft")
    expect ann.lesson("Wounds").skills == ["Bandaging"]
    publish_draft(ann)
    expect bo.progress().minutes_left == 100
    bo.check_off("Wounds")
    expect bo.progress().minutes_left == 90 and bo.progress().finish is none
  })
}

test "Enter after a pasted list adds nothing more, unless she moves to a suggestion"
    with test_tabs {
  set_time_limit(120s)
  play(() => {
    (ann, _) = first_aid_under_way()
    tab = begin_lesson(ann, "Wounds")
    tab.click(lesson_field)
    tab.paste(lesson_field, "Bandaging, Slings,")
    moves = each(false, true)
    if moves {
      for _ in 0..2 {
        if tab.texts(css("[role=option][aria-selected=true]")) != ["Cooling"] {
          tab.press("arrowdown")
        }
      }
    }

    tab.press("enter")
    tab.click("Add to draft")
    picked: List<Text> = if moves { ["Cooling"] } else { [] }
    expect ann.lesson("Wounds").skills == ["Bandaging", "Slings"] + picked
  })
}

test "erasing a skill's text and pressing Enter just removes it" with test_tabs {
  play(() => {
    (ann, _) = first_aid_under_way()
    tab = open_studio(ann, :draft, ["Change Breathing", "Edit…", "Head tilt"])
    enter(tab, lesson_field, "")
    tab.click("Save")
    expect ann.lesson("Breathing").skills == ["Rescue breaths"]
  })
}

test "a name isn't cut short by a visit to another window, and doesn't move Save from under a click"
    with test_tabs {
  set_time_limit(120s)
  play(() => {
    (ann, _) = first_aid_under_way()
    tab = open_studio(ann, :draft, ["Change Breathing", "Edit…"])
    name = "Looking and listening and feeling for normal breathing"
    tab.type(lesson_field, name)
    tab.fire_event(lesson_field, "blur")
    expect tab.value(lesson_field) == name
    tab.point_at("Save", 10.0, 5.0)
    tab.pointer_down()
    tab.pointer_up()
    expect ann.lesson("Breathing").skills == ["Head tilt", "Rescue breaths", name]
  })
}

test "the keys move among a lesson's skills, and remove or correct one" with test_tabs {
  play(() => {
    (ann, _) = first_aid_under_way()
    tab = open_studio(ann, :draft, ["Change Breathing", "Edit…"])
    tab.focus(lesson_field)
    for key in ["arrowleft", "arrowleft", "delete", "backspace"] { tab.press(key) }
    expect tab.value(lesson_field) == "Rescue breaths"
    tab.type(lesson_field, "Rescue")
    for key in ["escape", "escape", "enter"] { tab.press(key) }
    expect ann.lesson("Breathing").skills == ["Rescue breaths"]
  })
}

test "capitals and how an accent is written make no new skill, but an accent does" with test_tabs {
  set_time_limit(120s)
  play(() => {
    ann = first_aid()
    var tab = begin_lesson(ann, "Scalds")
    for name in ["cool", "COOLING", "cooling"] { enter(tab, lesson_field, name) }
    tab.click("Add to draft")
    expect ann.lesson("Scalds").skills == ["cool", "Cooling"]

    ann.add("Salves", 10, "Crème")
    tab = begin_lesson(ann, "Creams")
    for name in ["CRE\u{300}ME", "Creme"] { enter(tab, lesson_field, name) }
    tab.click("Add to draft")
    expect ann.lesson("Creams").skills == ["Crème", "Creme"]
  })
}

test "a name's 60 characters are counted as it's typed, with all of its spaces" with test_tabs {
  set_time_limit(120s)
  play(() => {
    (ann, word, spaces) = (first_aid(), "a".repeat(29), each(2, 3))
    tab = begin_lesson(ann, "Long")
    enter(tab, lesson_field, "{word}{" ".repeat(spaces)}{word}")
    tab.click("Add to draft")
    if spaces == 2 {
      expect ann.lesson("Long").skills == ["{word} {word}"]
    } else {
      expect tab.has_text(css("dialog"), "Name each skill in up to 60 characters.")
      expect not ann.titles().has("Long")
    }
  })
}

// ## A half-written lesson

test "a new lesson's skills outlast a reload" with test_tabs {
  play(() => {
    tab = begin_lesson(start_course("ann"), "Loose leaf")
    enter(tab, lesson_field, "Steeping")
    wait(3s)
    tab.reload()
    tab.click("Add lesson")
    expect tab.has_text(css("body"), "Steeping")
  })
}

type Interruption = reload | escape

fn interrupt(tab: BrowserTab, interruption: Interruption) {
  wait(3s)
  match interruption {
    :reload => tab.reload()
    :escape => for _ in 0..2 {
      if tab.is_visible(css("dialog")) { tab.press("escape") }
    }
  }
}

test "a half-written lesson comes back with the skill that she was typing" with test_tabs {
  set_time_limit(120s)
  play(() => {
    (ann, _) = first_aid_under_way()
    tab = begin_lesson(ann, "Scalds")
    enter(tab, lesson_field, "Cooling")
    tab.type(lesson_field, "Dressing")
    interrupt(tab, each(Interruption.reload, :escape))
    tab.click("Add lesson")
    expect tab.is_visible("Dressing")
    tab.click("Add to draft")
    expect ann.lesson("Scalds").skills == ["Cooling", "Dressing"]
    preview = ann.preview()
    expect preview.forecasts[0].drafted.minutes_left == 100
  })
}

test "a skill that she's typing in a saved lesson is kept too, until she cancels" with test_tabs {
  set_time_limit(120s)
  play(() => {
    (ann, _) = first_aid_under_way()
    opening: List<Text> = ["Change Burns", "Edit…"]
    tab = open_studio(ann, :draft, opening)
    tab.type(lesson_field, "Dressing")
    interrupt(tab, each(Interruption.reload, :escape))
    for label in opening { tab.click(label) }
    expect tab.texts(css(".chip")) == ["Cooling ×", "Dressing ×"]

    tab.type(lesson_field, "Blisters")
    for label in ["Cancel"] + opening { tab.click(label) }
    expect tab.texts(css(".chip")) == ["Cooling ×"] and tab.value(lesson_field) == ""
  })
}

test "a comma ends a correction, so Escape keeps the name that follows" with test_tabs {
  play(() => {
    (ann, _) = first_aid_under_way()
    tab = open_studio(ann, :draft, ["Change Burns", "Edit…", "Cooling"])
    tab.type(lesson_field, ",Dressing")
    interrupt(tab, :escape)
    for label in ["Change Burns", "Edit…", "Save"] { tab.click(label) }
    expect ann.lesson("Burns").skills == ["Dressing"]
  })
}

// ## Quote marks

// The learner has 10 minutes left.
fn woodwork_under_way() -> (Author, Learner) {
  ann = start_course("ann", title: "Woodwork")
  ann.add("Fixing", 30, `2" nails,Glue`)
  ann.add("Cutting", 20, "Sawing")
  ann.add("Finish", 10, "Sanding")
  publish_draft(ann)
  (ann, enrolled("cy", ann, ["Fixing", "Cutting"]))
}

test "an inch mark doesn't join a lesson's skills, whether they're typed or pasted" with test_tabs {
  set_time_limit(120s)
  play(() => {
    (ann, cy) = woodwork_under_way()
    var tab = begin_lesson(ann, "A box", minutes: 45)
    list = `2" nails, Glue, Sawing`
    if each(false, true) { tab.paste(lesson_field, list) } else { tab.type(lesson_field, list) }
    tab.press("enter")
    tab.click("Add to draft")
    expect ann.lesson("A box").skills == [`2" nails`, "Glue", "Sawing"]
    publish_draft(ann)
    expect cy.statuses().last() == :credited and cy.progress().minutes_left == 10

    tab = begin_lesson(ann, "Nails")
    enter(tab, lesson_field, `2" nails, 3" nails`)
    tab.click("Add to draft")
    expect ann.lesson("Nails").skills == [`2" nails`, `3" nails`]
  })
}

fn add_with_skill(author: Author, title: Title, skill: Skill) {
  author.add_lesson(LessonDetails { title, minutes: 5, skills: [skill] })
}

test "double quotes around a whole name keep its commas, and aren't part of it" with test_tabs {
  play(() => {
    (ann, _) = first_aid_under_way()
    add_with_skill(ann, "Checking", "Look, listen")
    tab = begin_lesson(ann, "Review")
    for text in [`"Look, listen", Cooling`, `"Stop" signal`] { enter(tab, lesson_field, text) }
    tab.click("Add to draft")
    expect ann.lesson("Review").skills == ["Look, listen", "Cooling", `"Stop" signal`]
  })
}

test "a name that was saved with its quote marks keeps them, and can be picked" with test_tabs {
  set_time_limit(120s)
  play(() => {
    (ann, _) = first_aid_under_way()
    marked: Skill = `"Look, listen"`
    add_with_skill(ann, "Checking", marked)
    var tab = open_studio(ann, :draft, ["Change Checking", "Edit…", marked])
    tab.type("Minutes", "15")
    tab.click("Save")
    expect ann.lesson("Checking").minutes == 15 and ann.lesson("Checking").skills == [marked]

    tab = begin_lesson(ann, "Review")
    tab.type(lesson_field, each("look", `"Look, l`, marked))
    tab.click(css("[role=option]", text: marked))
    tab.click("Add to draft")
    expect ann.lesson("Review").skills == [marked]
  })
}

test "a quote mark that's never closed is an ordinary character" with test_tabs {
  play(() => {
    ann = first_aid()
    tab = begin_lesson(ann, "Joints")
    tab.type(lesson_field, `"Unclosed, Glue, Sawing`)
    tab.click("Add to draft")
    expect ann.lesson("Joints").skills == [`"Unclosed`, "Glue", "Sawing"]
  })
}

test "line breaks and tabs end the parts that are pasted" with test_tabs {
  play(() => {
    ann = first_aid()
    tab = open_studio(ann, :draft, ["Change CPR", "Split its skill…"])
    tab.paste(parts_field, "By hand\n5\" disc\t\"Belt, wide\"\n")
    tab.click("Split")
    expect ann.lesson("CPR").skills == ["By hand", `5" disc`, "Belt, wide"]
  })
}

// ## Rename, Split and Combine

fn taught_in(tab: BrowserTab) -> List<Text> { tab.texts(css(".lesson .skill")) }

test "an author renames a skill, and its old name is no longer suggested or taken" with test_tabs {
  play(() => {
    tab = open_studio(life_support(), :draft, ["Change skills", "Rename a skill…"])
    tab.type("Skill", "compr")
    tab.click(css("[role=option]"))
    tab.type("New name", "head  TILT")
    tab.click("Rename")
    expect tab.is_visible("This course already has a skill called “Head tilt”.")
    tab.type("New name", " Compressions,  hard ")
    tab.click("Rename")
    expect taught_in(tab) == ["Compressions, hard", "Head tilt", "Rescue breaths"]

    tab.click("Add lesson")
    tab.type("Title", "More")
    tab.type("Minutes", "5")
    tab.type(lesson_field, "Compres")
    expect tab.texts(css("[role=option]")) == ["Compres", "Compressions, hard"]
    enter(tab, lesson_field, "compresions")
    tab.click("Add to draft")
    expect tab.is_visible("“Compresions” can't be used, since it became “Compressions, hard”.")
  })
}

test "a change whose reply is lost is made once" with test_tabs {
  play(() => {
    ann = life_support()
    tab = open_studio(ann, :draft, ["Change skills", "Rename a skill…"])
    tab.type("Skill", "Compresions")
    tab.type("New name", "Compressions")
    tab.set_network(:lost_reply(1))
    tab.click("Rename")
    wait(1m)
    expect not tab.is_visible(css("dialog")) and ann.outline().changes.size == 1
  })
}

test "a lesson with one skill offers to split it, and can then be split itself" with test_tabs {
  play(() => {
    tab = open_studio(life_support(), :draft, ["Change CPR", "Split its skill…"])
    expect tab.value("Skill") == "Compresions" and tab.is_focused(parts_field)
    enter(tab, parts_field, "Adult CPR")
    tab.click("Split")
    expect tab.is_visible("List from 2 to 10 skills.")
    tab.type(parts_field, "Child CPR")
    tab.click("Split")
    expect taught_in(tab) == ["Adult CPR", "Child CPR", "Head tilt", "Rescue breaths"]
    tab.click("Change CPR")
    expect tab.is_visible("Split in two…") and not tab.is_visible("Split its skill…")
  })
}

test "a skill can be split into ten, and no more" with test_tabs {
  set_time_limit(120s)
  play(() => {
    ann = life_support()
    tab = open_studio(ann, :draft, ["Change skills", "Split a skill…"])
    tab.type("Skill", "Head tilt")
    count = each(10, 11)
    for number in 0..count { enter(tab, parts_field, "Part {number}") }
    tab.click("Split")
    expect tab.is_visible("List from 2 to 10 skills.") == (count == 11)
    expect ann.lesson("Airway").skills.size == if count == 10 { 10 } else { 1 }
  })
}

test "an inch mark doesn't join the parts of a skill" with test_tabs {
  play(() => {
    (ann, _) = woodwork_under_way()
    tab = open_studio(ann, :draft, ["Change Finish", "Split its skill…"])
    enter(tab, parts_field, `By hand, 5" disc, Belt`)
    tab.click("Split")
    expect ann.lesson("Finish").skills == ["By hand", `5" disc`, "Belt"]
  })
}

test "an author combines just the skills that she typed, once no lesson is in the way"
    with test_tabs {
  play(() => {
    ann = life_support()
    ann.add("Drinks", 10, "Steaming,Tea,Head tilt")
    tab = open_studio(ann, :draft, ["Change skills", "Combine skills…"])
    for name in ["tea", "Head tilt"] { enter(tab, combine_field, name) }
    tab.type("New name", "Sipping")
    tab.click("Combine")
    expect tab.has_text(css("dialog"), "“Airway” teaches only some of those skills.")
    ann.remove("Airway")
    tab.click("Combine")
    expect taught_in(tab) == ["Compresions", "Rescue breaths", "Steaming", "Sipping"]
  })
}

test "a skill that's typed in full and left is combined too, and a part of one is refused"
    with test_tabs {
  set_time_limit(120s)
  play(() => {
    (ann, _) = first_aid_under_way()
    breathing = ann.lesson("Breathing")
    ann.update(Lesson { ..breathing, skills: breathing.skills + ["Chin lift"] })
    before = ann.outline()
    tab = open_studio(ann, :draft, ["Change skills", "Combine skills…"])
    for name in ["Head tilt", "Chin lift"] { enter(tab, combine_field, name) }
    if each(false, true) {
      tab.type(combine_field, "Rescue")
      tab.type("New name", "Ventilation")
      tab.click("Combine")
      expect tab.has_text(css("dialog"), "The draft doesn't teach “Rescue”.")
      expect ann.outline() == before
    }

    tab.type(combine_field, "Rescue breaths")
    tab.press("tab")
    tab.type("New name", "Ventilation")
    tab.click("Combine")
    expect ann.lesson("Breathing").skills == ["Ventilation"]
  })
}

test "entering a skill twice doesn't choose a longer one to combine" with test_tabs {
  play(() => {
    tab = open_studio(tea_course(), :draft, ["Change skills", "Combine skills…"])
    for _ in 0..2 { enter(tab, combine_field, "Tea") }
    expect tab.texts(css(".chip")) == ["Tea ×"]
  })
}

test "Enter leaves a part of a name as text, and a whole name needs no Enter" with test_tabs {
  play(() => {
    ann = first_aid()
    tab = open_studio(ann, :draft, ["Change skills", "Combine skills…"])
    for name in ["head tilt", "Rescue"] { enter(tab, combine_field, name) }
    tab.type("New name", "Ventilation")
    tab.click("Combine")
    expect tab.is_visible("The draft doesn't teach “Rescue”.")
    tab.type(combine_field, "rescue  BREATHS")
    tab.click("Combine")
    expect ann.lesson("Breathing").skills == ["Ventilation"]
  })
}

// ## Drawn entries
// Whatever she does in a field, the form has to save the names that she typed or picked and didn't
// take back, in that order, and no others.

// `typed` is how she gives the name in a list.
table Name | text: Str       | typed: Str {
  tea      | "Tea"           | "Tea"
  steaming | "Steaming"      | `"Steaming"`
  inch     | `2" pot`        | `2" pot`
  steam    | "Steam"         | "Steam"
  serving  | "Pour, serve"   | `"Pour, serve"`
  signal   | `"Stop" signal` | `"Stop" signal`
}

// This teaches the first three names, and "Tea" is a part of "Steaming".
fn tea_course() -> Author {
  ann = start_course("ann")
  ann.add("Drinks", 20, `Tea,Steaming,2" pot`)
  ann.add("Milk", 10, "Steaming")
  ann
}

// Keys that end a name, and that add nothing if there's none.
table Ending      | keys: Str {
  enter           | "enter"
  tab             | "tab"
  comma           | ","
  comma_enter     | ", enter"
  semicolon_enter | "; space enter"
  enter_twice     | "enter space enter"
}

// A u8 chooses among the suggestions, or among the names so far.
type Step =
  | write(Name, Ending)
  | write_two(Name, Name)
  | paste(Name, Name)
  | click_and_enter
  | arrow_to(u8)
  | click_on(u8)
  | remove(u8)
  | erase(u8, Ending)
  | correct(u8, Name)
  | write_until(Name, Interruption)
  | correct_until_reload(u8, Name)

type Steps = List<Step> where it.size <= 6

// `opening` has the clicks that open the form, and `meant` the names that she has given so far.
data Typist { tab: BrowserTab, opening: List<Text>, field: Text, meant: List<Text> }

fn Typist.write(self, text: Str, ending: Ending) {
  @tab.type(@field, text)
  for key in ending.keys.split(' ') { @tab.press(key) }
}

fn Typist.mean(edit self, name: Str) {
  if not @meant.has(name) { @meant.push(name) }
}

fn Typist.come_back(self, interruption: Interruption) {
  interrupt(@tab, interruption)
  for label in @opening { @tab.click(label) }
}

fn Typist.one_meant(self, choice: u8) -> Int? {
  if @meant.is_empty() { none } else { Int(choice) % @meant.size }
}

fn Typist.take_step(edit self, step: Step) {
  match step {
    :write(name, ending) => {
      @write(name.typed, ending)
      @mean(name.text)
    }
    :write_two(first, second) => {
      @write("{first.typed}, {second.typed}", :enter)
      for name in [first, second] { @mean(name.text) }
    }
    :paste(first, second) => {
      @tab.click(@field)
      @tab.paste(@field, "{first.typed}\n{second.typed},")
      for name in [first, second] { @mean(name.text) }
    }
    :click_and_enter => {
      @tab.click(@field)
      @tab.press("enter")
    }
    :arrow_to(choice) => {
      @tab.click(@field)
      for _ in 0..=choice % 2 { @tab.press("arrowdown") }
      active = @tab.texts(css("[role=option][aria-selected=true]"))
      @tab.press("enter")
      for name in active { @mean(name) }
    }
    :click_on(choice) => {
      @tab.click(@field)
      offered = @tab.texts(css("[role=option]"))
      if offered.is_empty() { return }
      name = offered[Int(choice) % offered.size]
      @tab.click(css("[role=option]", text: name))
      @mean(name)
    }
    :remove(choice) => {
      name = @meant.remove(@one_meant(choice) else return)
      @tab.click("Remove: {name}")
    }
    :erase(choice, ending) => {
      @tab.click(@meant.remove(@one_meant(choice) else return))
      @write("", ending)
    }
    :correct(choice, name) | :correct_until_reload(choice, name) => {
      at = @one_meant(choice) else return
      @tab.click(@meant[at])
      @tab.type(@field, name.typed)
      if step is :correct(_, _) { @tab.press("enter") } else { @come_back(:reload) }
      @meant[at] = name.text
      @meant = Set.of(@meant).into_list()
    }
    :write_until(name, interruption) => {
      @tab.type(@field, name.typed)
      @come_back(interruption)
      @mean(name.text)
    }
  }
}

fn expect_lesson_as_meant(is_new: Bool, steps: Steps) {
  ann = tea_course()
  opening: List<Text> = if is_new { ["Add lesson"] } else { ["Change Milk", "Edit…"] }
  tab = open_studio(ann, :draft, opening)
  tab.type("Title", "Herbs")
  tab.type("Minutes", "5")
  meant: List<Text> = if is_new { [] } else { ["Steaming"] }
  var typist = Typist { tab, opening, field: lesson_field, meant }
  for step in steps { typist.take_step(step) }
  tab.focus("Title")
  tab.click(if is_new { "Add to draft" } else { "Save" })
  if typist.meant.is_empty() {
    expect tab.is_visible("List from 1 to 30 skills.") and not ann.titles().has("Herbs")
  } else {
    expect ann.lesson("Herbs").skills == typist.meant
  }
}

// Only a lesson's form is kept through an interruption.
fn expect_split_as_meant(steps: Steps) {
  ann = start_course("ann")
  ann.add("Drinks", 20, "Brewing")
  tab = open_studio(ann, :draft, ["Change Drinks", "Split its skill…"])
  var typist = Typist { tab, opening: [], field: parts_field, meant: [] }
  for step in steps {
    if step is not (:write_until(_, _) | :correct_until_reload(_, _)) { typist.take_step(step) }
  }

  tab.focus("Split")
  tab.click("Split")
  if typist.meant.size < 2 {
    expect tab.is_visible("List from 2 to 10 skills.")
      and ann.lesson("Drinks").skills == ["Brewing"]
  } else {
    expect ann.lesson("Drinks").skills == typist.meant
  }
}

type Form = new_lesson | saved_lesson | split

test "a form saves just the skills that she gave" (form: Form, steps: Steps) with test_tabs {
  set_time_limit(5m)
  play(() => {
    match form {
      :new_lesson | :saved_lesson => expect_lesson_as_meant(form is :new_lesson, steps)
      :split => expect_split_as_meant(steps)
    }
  })
}

// What she types in "Combine skills", and the skill of the draft that it names, if any.
table Attempt | typed: Str    | skill: Str? {
  tea         | "Tea"         | "Tea"
  steaming    | "Steaming"    | "Steaming"
  untidy      | " iced  TEA"  | "Iced tea"
  comma       | "Pour, serve" | "Pour, serve"
  marked      | `"Mint"`      | `"Mint"`
  part        | "Steam"       | none
  blank       | " "           | none
}

type Attempts = List<(Attempt, Bool)> where it.size <= 5

// The Bool says whether she presses Enter or leaves the field. Each attempt replaces the text that
// the last one left.
test "a combine takes just the skills that she typed, or says why not" (attempts: Attempts)
    with test_tabs {
  set_time_limit(5m)
  play(() => {
    ann = start_course("ann")
    taught: List<Skill> = ["Iced tea", "Steaming", "Tea", "Pour, serve", `"Mint"`]
    details = LessonDetails { title: "Drinks", minutes: 5, skills: taught }
    ann.add_lesson(details)
    tab = open_studio(ann, :draft, ["Change skills", "Combine skills…"])
    for (attempt, presses_enter) in attempts {
      tab.type(combine_field, attempt.typed)
      tab.press(if presses_enter { "enter" } else { "tab" })
    }

    tab.type("New name", "Service")
    tab.click("Combine")
    meant = taught.filter(skill => attempts.any(it => it.0.skill == skill))
    is_unfinished = attempts.last() is some((:part, _))
    if is_unfinished or meant.size < 2 {
      expect tab.is_visible(
        if is_unfinished and not meant.is_empty() {
          "The draft doesn't teach “Steam”."
        } else {
          "List from 2 to 10 skills."
        }
      )
      expect ann.lesson("Drinks").skills == taught
    } else {
      expect ann.lesson("Drinks").skills.filter(skill => skill != "Service")
        == taught.filter(skill => not meant.has(skill))
    }
  })
}
