// What the author and her learners are shown when she renames, splits and combines skills.
import tasks
import test_tabs { css }
import server/scenarios { kill, start, wait }
import ../helpers/authors { Author, details_of, publish_draft, start_course }
import ../helpers/learners { Learner, enrolled, minutes_left }
import ../helpers/sample_courses { life_support }
import ../helpers/screens { changes_in, open_course, open_publish_dialog, open_studio, warning_in }
import ../learning
import ../main { play }
import ../publishing
import ../standing { Finish }

with scenarios

data Class { ann: Author, a: Learner, b: Learner, c: Learner }

// Plays a scene, through which a fourth learner has to keep their finish in edition 1.
fn with_class(scene: fn(Class)) {
  play(() => {
    ann = life_support()
    (a, b) = (enrolled("a", ann, ["CPR"]), enrolled("b", ann, ["Airway"]))
    c = enrolled("c", ann, ["Airway"])
    wait(1h)
    c.check_off("Breaths")
    graduate = enrolled("d", ann, ["CPR", "Airway", "Breaths"])
    finish = graduate.progress().finish
    wait(1h)
    scene(Class { ann, a, b, c })
    expect finish?.edition == 1 and graduate.progress().finish == finish
  })
}

fn Class.learners(self) -> List<Learner> { [@a, @b, @c] }

fn on_path(learner: Learner, selector: Str) -> List<Text> {
  tab = open_course(learner)
  texts = tab.texts(css(selector))
  tab.close()
  texts
}

fn sources(learner: Learner) -> List<Text> { on_path(learner, ".sources p") }

test "a rename carries everyone's credit, even what's earned after the preview" with test_tabs {
  set_time_limit(120s)
  with_class(class => {
    Class { ann, a, b, .. } = class
    before = a.journey()
    ann.rename("Compresions", "Compressions")
    expect a.journey() == before

    renamed: List<Text> = ["Renamed “Compresions” to “Compressions”"]
    draft = open_studio(ann, :draft)
    expect changes_in(draft) == renamed and draft.count(css(".added, .dropped")) == 0
    expect draft.texts(css(".kept .skill")) == ["Compressions", "Head tilt", "Rescue breaths"]
    expect ann.forecasts() == [(50, 50), (110, 110), (90, 90), (0, 0)]
    preview = open_publish_dialog(ann)
    expect changes_in(preview) == renamed and warning_in(preview).is_empty()
    expect preview.count(css(".edition-map .badge")) == 0
    expect preview.count(css(".ribbons path")) == 3

    b.check_off("CPR")
    a.client.send(Server.learning.leave(a.course_id))
    preview.click("Publish")
    a.client.send(Server.learning.enroll(a.course_id))
    for _ in 0..2 {
      expect minutes_left(class.learners()) == [50, 20, 90]
      expect sources(b) == [
        "CPR covered Compressions (edition 1, as “Compresions”)",
        "Airway covered Head tilt (edition 1)",
      ]

      editions = open_studio(ann, :editions)
      expect editions.texts(css(".edition:first-child .skill-changes li")) == renamed
      expect editions.texts(css(".edition:last-child .skill"))
        == ["Compresions", "Head tilt", "Rescue breaths"]
      expect changes_in(editions) == renamed and editions.count(css(".edition-map .badge")) == 0
      kill()
      start([])
    }
  })
}

test "a split credits the whole with every part, and no part with another" with test_tabs {
  with_class(class => {
    Class { ann, a, c, .. } = class
    ann.split_skill("Compresions", ["Adult CPR", "Child CPR"])
    plan = Split {
      first_title: "Adults",
      second_title: "Children",
      skills: ["Child CPR"],
      minutes: 30,
    }

    ann.client.send(Server.drafting.split_lesson(ann.course_id, Seen.of(ann.lesson("CPR")), plan))
    preview = open_studio(ann, :preview)
    expect changes_in(preview) == ["Split “Compresions” into “Adult CPR” and “Child CPR”"]
    expect preview.count(css(".ribbons path")) == 4

    publish_draft(ann)
    expect sources(a) == [
      "CPR covered Adult CPR (edition 1, as “Compresions”)",
      "CPR covered Child CPR (edition 1, as “Compresions”)",
    ]

    c.check_off("Adults")
    expect minutes_left(class.learners()) == [50, 110, 30]
    expect ann.rename("Child CPR", "Compresions") fails e
      and e.message == "“Compresions” can't be used, since it became “Adult CPR” and “Child CPR”."
    ann.rename("Child CPR", "Infant CPR")
    publish_draft(ann)
    expect minutes_left(class.learners()) == [50, 110, 30]
    expect on_path(c, ".to_do h3") == ["Children"]
  })
}

fn merge_and_combine(ann: Author) {
  pair = Seen.of((ann.lesson("Airway"), ann.lesson("Breaths")))
  ann.client.send(Server.drafting.merge_lessons(ann.course_id, pair, "Breathing"))
  ann.combine(["Head tilt", "Rescue breaths"], "Ventilation")
}

test "a combined skill is only covered by someone who covered all of its parts" with test_tabs {
  with_class(class => {
    Class { ann, b, c, .. } = class
    expect ann.combine(["Head tilt", "Rescue breaths"], "Ventilation") fails e
      and e.message.starts_with("“Airway” teaches only some of those skills.")
    merge_and_combine(ann)
    expect changes_in(open_studio(ann, :draft))
      == ["Combined “Head tilt” and “Rescue breaths” into “Ventilation”"]
    publish_draft(ann)
    expect minutes_left(class.learners()) == [50, 140, 90]
    expect sources(c) == [
      "Airway covered part of Ventilation (edition 1, as “Head tilt”)",
      "Breaths covered part of Ventilation (edition 1, as “Rescue breaths”)",
    ]
    expect on_path(b, ".skill.missing") == ["Compresions", "Ventilation"] and sources(b).is_empty()

    ann.split_skill("Ventilation", ["Opening", "Blowing"])
    publish_draft(ann)
    expect on_path(c, ".skill.covered") == ["Opening", "Blowing"]
    expect on_path(b, ".skill.missing") == ["Compresions", "Opening", "Blowing"]
  })
}

test "a lesson that taught every part of a combined skill is named once" with test_tabs {
  with_class(class => {
    class.ann.split_skill("Compresions", ["Depth", "Rate"])
    publish_draft(class.ann)
    class.b.check_off("CPR")
    class.ann.combine(["Depth", "Rate"], "Pushing")
    publish_draft(class.ann)
    expect sources(class.a) == ["CPR covered Pushing (edition 1, as “Compresions”)"]
    expect sources(class.b)[0] == "CPR covered Pushing (edition 2, as “Depth” and “Rate”)"
  })
}

test "Publish names a removed skill as the current edition has it, and none that were combined"
    with test_tabs {
  with_class(class => {
    merge_and_combine(class.ann)
    if each(false, true) { class.ann.rename("Compresions", "Compressions") }
    class.ann.remove("CPR")
    tab = open_publish_dialog(class.ann)
    expect warning_in(tab)[..3]
      == ["This edition drops 1 skill:", "Compresions", "1 enrolled learner would finish."]
    expect tab.texts(css(".edition-map li:has(.badge) strong")) == ["CPR"]
    tab.click("Publish")
    expect class.c.progress().finish == Finish { edition: 2, at: class.c.journey().published_at }
  })
}

test "a part that no lesson teaches for a while keeps its credit" with test_tabs {
  with_class(class => {
    ann = class.ann
    ann.split_skill("Compresions", ["Adult CPR", "Child CPR"])
    ann.update(Lesson { ..ann.lesson("CPR"), skills: ["Adult CPR"] })
    expect open_studio(ann, :draft).texts(css(".dropped .skill")) == ["Compresions"]
    tab = open_publish_dialog(ann)
    expect warning_in(tab)[..3]
      == ["This edition drops 1 skill:", "Compresions", "0 enrolled learners would finish."]
    tab.click("Publish")

    ann.add("Children", 30, "child cpr")
    expect open_studio(ann, :draft).count(css(".added")) == 0
    publish_draft(ann)
    expect sources(class.a)[1] == "CPR covered Child CPR (edition 1, as “Compresions”)"
    expect minutes_left(class.learners()) == [50, 140, 120]
  })
}

test "a skill that's combined with a new one is new, and drops nothing" with test_tabs {
  with_class(class => {
    ann = class.ann
    ann.update(Lesson { ..ann.lesson("CPR"), skills: ["Compresions", "AED"] })
    ann.combine(["Compresions", "AED"], "Reviving")
    tab = open_studio(ann, :draft)
    expect tab.texts(css(".added .skill")) == ["Reviving"] and tab.count(css(".dropped")) == 0
    expect ann.forecasts() == [(50, 140), (110, 110), (90, 90), (0, 0)]
  })
}

test "a name is never given to a second skill, but the first may have it back" {
  with_class(class => {
    ann = class.ann
    expect ann.rename("Compresions", "head  TILT") fails e
      and e.message == "This course already has a skill called “Head tilt”."
    expect ann.split_skill("Compresions", ["Adult", "adult"]) fails e
      and e.message == "Give each new skill a different name."
    expect ann.split_skill("Compresions", ["Compresions", "Child CPR"]) fails e
      and e.message == "This course already has a skill called “Compresions”."
    ann.rename("Head tilt", "Head Tilt")
    ann.update(Lesson { ..ann.lesson("Airway"), skills: ["head tilt"] })
    expect ann.lesson("Airway").skills == ["Head Tilt"]

    ann.rename("Compresions", "Compressions")
    replaced = "“Compresions” can't be used, since it became “Compressions”."
    expect ann.add("More", 10, "Compresions") fails e and e.message == replaced
    expect ann.rename("Rescue breaths", "Compresions") fails e and e.message == replaced
    publish_draft(ann)
    class.b.check_off("CPR")
    ann.rename("Compressions", "Compresions")
    publish_draft(ann)
    expect minutes_left(class.learners()) == [50, 20, 90]
  })
}

test "a draft isn't published if its changes aren't the ones that were previewed" with test_tabs {
  with_class(class => {
    ann = class.ann
    ann.rename("Compresions", "Compressions")
    previewed = ann.preview().outline
    ann.discard()
    ann.update(Lesson { ..ann.lesson("CPR"), skills: ["Compressions"] })
    expect ann.outline().lessons == previewed.lessons
    expect ann.client.send(Server.publishing.publish(Seen.of(previewed), "")) fails e
      and e.message.starts_with("The draft has changed since you previewed it.")
    expect ann.forecasts()[0] == (50, 140)
    expect warning_in(open_publish_dialog(ann))[..2]
      == ["This edition drops 1 skill:", "Compresions"]
  })
}

test "changes that leave the lessons as they were can be published or discarded" with test_tabs {
  with_class(class => {
    ann = class.ann
    ann.rename("Compresions", "Compressions")
    ann.rename("Compressions", "Compresions")
    expect ann.forecasts() == [(50, 50), (110, 110), (90, 90), (0, 0)]
    tab = open_studio(ann, :draft)
    expect changes_in(tab).size == 2
    steps: List<Text> =
      each(["Discard changes", "Discard"], ["Preview and publish", "Publish…", "Publish"])
    for step in steps { tab.click(step) }
    expect ann.outline().changes.is_empty() and minutes_left(class.learners()) == [50, 110, 90]
  })
}

test "a rename that races with a new lesson and a publish leaves one name for the skill" {
  set_time_limit(120s)
  play(() => {
    ann = life_support()
    bo = enrolled("bo", ann, ["CPR"])
    ann.remove("Breaths")
    racers = [
      Server.drafting.rename_skill(ann.course_id, "Compresions", "Compressions"),
      Server.drafting.add_lesson(ann.course_id, details_of("Review", 10, "Compresions")),
      Server.publishing.publish(Seen.of(ann.outline()), ""),
    ]

    replies = simulate(only: [], () => tasks.map_index(3, i => ann.client.post_call(racers[i])))
    expect replies[0].status() == 200
    expect ann.titles().has("Review") == (replies[1].status() == 200)
    expect ann.outline().lessons.all(lesson => not lesson.skills.has("Compresions"))
    publish_draft(ann)
    expect bo.progress().minutes_left == 30
  })
}

// Only a refusal says how much she has used, so this restarts the server with no room.
fn expect_size_used(ann: Author, used: Int) {
  start(["MAX_ACCOUNT_SIZE=0"])
  expect ann.add("More", 10, "More") fails e
    and e.message.contains("You've used {used.with_commas()}, and")
}

test "a change adds its size once, in the draft and then in its edition" {
  play(() => {
    ann = life_support()
    start(["MAX_ACCOUNT_SIZE=2123"])
    expect ann.rename("Compresions", "Compressions") fails e
      and e.message.ends_with("You've used 1,900, and this needs 224 more.")
    start(["MAX_ACCOUNT_SIZE=2124"])
    ann.rename("Compresions", "Compressions")
    expect_size_used(ann, 2_124)

    start(["MAX_ACCOUNT_SIZE=3375"])
    publishes = each(true, false)
    if publishes { publish_draft(ann) } else { ann.discard() }
    expect_size_used(ann, if publishes { 3_375 } else { 1_900 })
  })
}

test "renaming a skill that was never published keeps no change" with test_tabs {
  play(() => {
    ann = life_support()
    ann.add("Heat", 10, "Bruns")
    ann.rename("Bruns", "Burns")
    tab = open_studio(ann, :draft)
    expect changes_in(tab).is_empty() and tab.texts(css(".added .skill")) == ["Burns"]
    expect_size_used(ann, 2_109)
    start(["MAX_ACCOUNT_SIZE=3000"])
    ann.add("Again", 10, "Bruns")
    expect ann.lesson("Again").skills == ["Bruns"]
  })
}

// ## What a change does to the draft

test "a change rewrites each lesson, with the new names where its first old one stood" {
  play(() => {
    ann = start_course("ann")
    for skills in ["a,x,b,y", "y,c,x", "d"] { ann.add(skills, 10, skills) }
    ann.combine(["y", "x"], "both")
    expect ann.outline().lessons.map(it => it.skills.join(" ")) == ["a both b", "both c", "d"]
    ann.split_skill("both", ["p", "q"])
    ann.rename("p", "o")
    expect ann.outline().lessons.map(it => it.skills.join(" ")) == ["a o q b", "o q c", "d"]
    expect ann.outline().changes.is_empty()  // Nothing has been published.
  })
}

test "a change is refused unless every lesson can take it" {
  play(() => {
    ann = start_course("ann")
    ann.add("Few", 10, "1,2,x")
    ann.add("Many", 10, List.filled_by(29, i => "{i}").join(","))
    before = ann.outline()
    expect ann.split_skill("1", ["a", "b", "c"]) fails e
      and e.message == "“Many” would have over 30 skills."
    expect ann.combine(["1", "x"], "a") fails e
      and e.message.starts_with("“Many” teaches only some")
    expect ann.combine(["1", "1"], "a") fails e and e.message == "Choose each skill once."
    expect ann.rename("X", "a") fails e and e.message == "The draft doesn't teach “X”."
    expect ann.outline() == before
    ann.split_skill("1", ["a", "b"])
    expect ann.lesson("Many").skills.size == 30
  })
}

test "an edition can have 200 changes that are kept, and no more" {
  set_time_limit(120s)
  play(() => {
    ann = start_course("ann")
    ann.add("A", 10, "0")
    publish_draft(ann)
    for number in 0..200 { ann.rename("{number}", "{number + 1}") }
    expect ann.rename("200", "201") fails e
      and e.message == "An edition can have up to 200 changes to skills."
    ann.add("B", 10, "Bruns")
    ann.rename("Bruns", "Burns")
    publish_draft(ann)
    ann.rename("200", "201")
  })
}
