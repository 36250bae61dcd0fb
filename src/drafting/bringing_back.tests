// What happens when an author adds a lesson of a published edition to her draft.
import tasks
import test_tabs { becomes_true, css }
import server/scenarios { kill, start, wait }
import ../helpers/accounts { signed_in }
import ../helpers/authors { Author, publish_draft, start_course }
import ../helpers/learners { Learner, enrolled, minutes_left }
import ../helpers/sample_courses { first_aid }
import ../helpers/screens { notices, open_course, open_publish_dialog, open_studio, warning_in }
import ../helpers/values { change, lesson }
import ../main { play }
import ../publishing

with scenarios

// Gives the author, a learner with 70 minutes left, and one with 110.
fn first_aid_class() -> (Author, Learner, Learner) {
  ann = first_aid(cpr_notes: "Push hard.")
  (a, b) = (enrolled("a", ann, ["CPR"]), enrolled("b", ann, ["Breathing"]))
  (ann, a, b)
}

test "a removed lesson comes back last, with its notes, and costs nobody anything" with test_tabs {
  play(() => {
    (ann, a, b) = first_aid_class()
    (was, of_a, of_b) = (ann.lesson("CPR"), a.journey(), b.journey())
    ann.remove("CPR")
    expect ann.bring_back("CPR", 1) == ["Compresions"]
    expect ann.titles() == ["Breathing", "Burns", "CPR"]
    Lesson { id, minutes, skills, notes, .. } = ann.lesson("CPR")
    expect id != was.id and minutes == 90 and skills == ["Compresions"] and notes == "Push hard."
    expect ann.forecasts() == [(70, 70), (110, 110)]
    expect warning_in(open_publish_dialog(ann)).is_empty()
    expect a.journey() == of_a and b.journey() == of_b
  })
}

test "a lesson comes back under its skill's new name, and earlier work is credited" with test_tabs {
  play(() => {
    (ann, a, b) = first_aid_class()
    ann.rename("Compresions", "Compressions")
    ann.remove("CPR")
    publish_draft(ann)
    for _ in 0..2 {
      expect minutes_left([a, b]) == [70, 20]
      tab = open_course(a)
      expect tab.texts(css(".edition-notice p")) == [
        "Edition 2 came out on Mar 1, 2027. Your path shows what your finished lessons count toward.",
      ]
      tab.close()
      kill()
      start([])
    }

    expect ann.bring_back("CPR", 1) == ["Compressions"]
    publish_draft(ann)
    for _ in 0..2 {
      expect minutes_left([a, b]) == [70, 110]
      tab = open_course(a)
      expect tab.texts(css(".step.credited h3")) == ["CPR"]
      expect tab.texts(css(".sources p"))
        == ["CPR covered Compressions (edition 1, as “Compresions”)"]
      tab.close()
      kill()
      start([])
    }
  })
}

test "a lesson follows the changes of later editions and of the draft, and is a lesson apart" {
  play(() => {
    (ann, _, _) = first_aid_class()
    ann.split_skill("Head tilt", ["Tilt", "Chin lift"])
    publish_draft(ann)
    published = ann.outline()
    ann.rename("Tilt", "Tilt back")
    before = ann.outline()
    names: List<Skill> = ["Tilt back", "Chin lift", "Rescue breaths"]
    expect ann.bring_back("Breathing", each(1, 2)) == names

    after = ann.outline()
    expect after.lessons.size == 4 and after.lessons[..3] == before.lessons
    expect after.changes.size == 1 and after.changes == before.changes
    (first, second) = (after.lessons[1], after.lessons[3])
    expect first.skills == names and second == Lesson { ..first, id: second.id }
    expect ann.forecasts() == [(70, 120), (110, 110)]

    (edited, other) = each((1, 3), (3, 1))
    ann.update(Lesson { ..after.lessons[edited], minutes: 5, skills: ["Chin lift"] })
    lessons = ann.outline().lessons
    expect lessons[edited].minutes == 5 and lessons[other] == after.lessons[other]
    ann.discard()
    expect ann.outline() == published
  })
}

test "a lesson comes back as it was in the edition that she chose" {
  play(() => {
    (ann, _, _) = first_aid_class()
    first = ann.lesson("CPR")
    second = Lesson { ..first, title: "Reviving", minutes: 5, skills: ["AED"], notes: "Shock." }
    ann.update(second)
    publish_draft(ann)
    ann.update(Lesson { ..second, notes: "Stand clear." })
    (number, due) = each((1, copy first), (2, copy second))
    _ = ann.client.send(Server.drafting.bring_back_lesson(ann.course_id, number, first.id))
    expect Lesson { ..ann.outline().lessons[3], id: first.id } == due
  })
}

test "a lesson that taught all of a combined skill comes back with just that" {
  play(() => {
    (ann, a, b) = first_aid_class()
    ann.combine(["Head tilt", "Rescue breaths"], "Ventilation")
    ann.remove("Breathing")
    publish_draft(ann)
    expect minutes_left([a, b]) == [20, 110]
    expect ann.bring_back("Breathing", 1) == ["Ventilation"]
    expect ann.lesson("Breathing").skills == ["Ventilation"]
    expect ann.forecasts() == [(20, 70), (110, 110)]
  })
}

test "a lesson that taught only part of a combined skill is refused" {
  play(() => {
    (ann, _, _) = first_aid_class()
    ann.update(Lesson { ..ann.lesson("CPR"), skills: ["Compresions", "AED"] })
    ann.combine(["Compresions", "AED"], "Reviving")
    if each(false, true) { publish_draft(ann) }
    before = ann.outline()
    expect ann.bring_back("CPR", 1) fails e
      and e.message
        == "“CPR” can't be added, since it teaches only part of what was combined into “Reviving”. It lacks “AED”."
    expect ann.outline() == before
  })
}

test "a lesson that comes back needs room in the account" {
  play(() => {
    (ann, _, _) = first_aid_class()
    start(["MAX_ACCOUNT_SIZE=2159"])
    expect ann.bring_back("CPR", 1) fails e
      and e.message
        == "Your courses can have a total size of 2,159. You've used 1,936, and this needs 224 more."
    expect ann.titles().size == 3
    start(["MAX_ACCOUNT_SIZE=2160"])
    _ = ann.bring_back("CPR", 1)
    expect ann.bring_back("Burns", 1) fails e and e.message.contains("You've used 2,160,")
  })
}

test "a lesson can come back as the draft's 200th, but not as its 201st" {
  set_time_limit(120s)
  play(() => {
    (ann, _, _) = first_aid_class()
    for number in 4..=199 { ann.add("Part {number}", 1, "Cooling") }
    _ = ann.bring_back("CPR", 1)
    full = ann.outline()
    expect full.lessons.size == 200
    expect ann.bring_back("CPR", 1) fails e
      and e.message == "An edition can have up to 200 lessons."
    expect ann.outline() == full
  })
}

// Edition 2 has "Kit", with 30 skills, one of which the draft has split.
fn course_with_kit() -> Author {
  (ann, _, _) = first_aid_class()
  ann.add("Kit", 10, List.filled_by(30, i => "Item {i}").join(","))
  publish_draft(ann)
  kit = ann.lesson("Kit")
  ann.update(Lesson { ..kit, skills: kit.skills[..29] })
  ann.split_skill("Item 0", ["Gauze", "Tape"])
  ann
}

test "a lesson that would have 31 skills is refused" {
  play(() => {
    ann = course_with_kit()
    before = ann.outline()
    expect ann.bring_back("Kit", 2) fails e
      and e.message == "“Kit” can't be added, since it would have over 30 skills."
    expect ann.outline() == before
  })
}

test "only the author can bring a lesson back, and only from an edition of that course" {
  play(() => {
    (ann, a, _) = first_aid_class()
    other = start_course("amy")
    other.add("Tea", 5, "Steeping")
    publish_draft(other)
    ann.add("AED", 20, "AED")
    (before, cpr) = (ann.outline(), ann.lesson("CPR").id)
    for stranger in [a.client, signed_in("admin"), other.client] {
      call = Server.drafting.bring_back_lesson(ann.course_id, 1, cpr)
      expect stranger.post_call(call).status() == 404
    }

    for id in [ann.lesson("AED").id, other.lesson("Tea").id] {
      expect ann.client.send(Server.drafting.bring_back_lesson(ann.course_id, 1, id)) fails e
        and e.message == "That lesson isn't in edition 1."
    }

    for number in [-1, 0, 2, Int.max_value()] {
      call = Server.drafting.bring_back_lesson(ann.course_id, number, cpr)
      expect ann.client.send(call) fails e and e.message == "There's no such edition."
    }

    expect ann.outline() == before
  })
}

test "a lesson that races with a rename and a publish is added once, under the new name" {
  set_time_limit(120s)
  play(() => {
    (ann, _, _) = first_aid_class()
    ann.remove("Burns")
    racers = [
      Server.drafting.rename_skill(ann.course_id, "Compresions", "Compressions"),
      Server.publishing.publish(Seen.of(ann.outline()), ""),
    ]

    adding = Server.drafting.bring_back_lesson(ann.course_id, 1, ann.lesson("CPR").id)
    _ = simulate(only: [], () => tasks.map_index(3, i => {
      if i < 2 { ann.client.post_call(racers[i]) } else { ann.client.post_call(adding) }
    }))

    lessons = ann.outline().lessons
    expect ann.titles() == ["CPR", "Breathing", "CPR"]
    expect lessons[0].skills == ["Compressions"] and lessons[2].skills == ["Compressions"]
  })
}

// ## The Editions tab

test "each lesson of each edition offers to be added, on whichever page it is" with test_tabs {
  play(() => {
    (ann, _, _) = first_aid_class()
    ann.remove("CPR")
    for number in 2..=7 {
      ann.update(Lesson { ..ann.lesson("Burns"), minutes: number })
      publish_draft(ann)
    }

    tab = open_studio(ann, :editions)
    expect tab.texts(css(".edition button")) == List.filled(10, Text("Add to draft"))
    for number in [7, 3] { tab.click("Add to draft: Burns, edition {number}") }
    tab.click("Earlier editions")
    expect tab.count(css(".edition button")) == 5
    for number in [2, 1] { tab.click("Add to draft: Burns, edition {number}") }
    expect ann.outline().lessons[2..].map(lesson => Int(lesson.minutes)) == [7, 3, 2, 20]

    ann.remove("Breathing")
    tab.click("Preview")
    expect tab.count(css(".edition-map")) == 1 and tab.count(css(".edition-map button")) == 0
  })
}

test "she stays on the tab and is told what the lesson teaches, even if a reply is lost"
    with test_tabs {
  play(() => {
    (ann, _, _) = first_aid_class()
    ann.rename("Compresions", "Compressions")
    ann.remove("CPR")
    publish_draft(ann)
    tab = open_studio(ann, :editions)
    tab.set_network(each(:ok, :lost_reply(1)))
    tab.click("Add to draft: CPR, edition 1")
    expect becomes_true(45s, () => not notices(tab).is_empty())
    expect notices(tab) == ["Added “CPR” to the draft. It teaches “Compressions”."]
    expect tab.address() == "/teach/{ann.course_id}/editions"
    wait(45s)
    tab.click("Draft")
    expect tab.texts(css(".draft-lessons h3")) == ["Breathing", "Burns", "CPR"]
    expect tab.texts(css(".draft-lessons li:last-child .badge")) == ["New"]
  })
}

test "she's told why a lesson is refused, or else all 30 of its skills" with test_tabs {
  play(() => {
    ann = course_with_kit()
    tab = open_studio(ann, :editions)
    tab.click("Add to draft: Kit, edition 2")
    expect tab.is_visible("“Kit” can't be added, since it would have over 30 skills.")
    expect notices(tab).is_empty() and ann.titles().size == 4

    ann.discard()
    tab.click("Add to draft: Kit, edition 2")
    wait(20s)
    all_but_last = List.filled_by(29, i => "“Item {i}”").join(", ")
    expect notices(tab) == ["Added “Kit” to the draft. It teaches {all_but_last}, and “Item 29”."]
  })
}

test "on a phone, each button is inside its lesson, and the longest notice fits" with test_tabs {
  set_time_limit(120s)
  play(() => {
    (ann, _, _) = first_aid_class()
    title = "w".repeat(120)
    ann.add(title, 10, List.filled_by(30, i => "{i}".pad_end(60, 'w')).join(","))
    publish_draft(ann)
    tab = open_studio(ann, :editions)
    tab.resize(320, 700)
    rows = tab.bounding_boxes(css(".later > li"))
    for i, button in tab.bounding_boxes(css(".later button")) {
      expect button.x + button.width <= rows[i].x + rows[i].width
      expect button.y + button.height <= rows[i].y + rows[i].height
    }

    tab.click("Add to draft: {title}, edition 2")
    for box in tab.bounding_boxes(css(".notices [data-kind], .notices button")) {
      expect box.y >= 0.0 and box.x + box.width <= 320.0
    }
  })
}

// ## What its skills become

test "an old lesson's new names stand where the first old one stood, each once" {
  old_lesson = lesson("Old", "a b c")
  expect skills_after(old_lesson, []) == ["a", "b", "c"]
  expect skills_after(old_lesson, [change("a", "x y"), change("x", "p q"), change("z", "w")])
    == ["p", "q", "y", "b", "c"]
  expect skills_after(old_lesson, [change("c a", "both"), change("both", "x y")]) == ["x", "y", "b"]
  expect skills_after(old_lesson, [change("b", "B"), change("B", "b")]) == ["a", "b", "c"]
}

test "an old lesson isn't given a combined skill that it taught only part of" {
  changes = [change("a", "x"), change("x y z", "all"), change("all", "p q")]
  expect skills_after(lesson("Old", "a b"), changes[..each(2, 3)]) fails e
    and e.message
      == "“Old” can't be added, since it teaches only part of what was combined into “all”. It lacks “y” and “z”."
}

test "an old lesson may have over 30 skills along the way, but not at the end" {
  full = lesson("Kit", List.filled_by(30, i => "{i}").join(" "))
  expect skills_after(full, [change("0", "a b")]) fails e
    and e.message == "“Kit” can't be added, since it would have over 30 skills."
  expect skills_after(full, [change("0", "a b"), change("b 29", "c")])
    == [Skill("a"), "c"] + full.skills[1..29]
}

// Rewrites a list, a change at a time. Gives none if a combine finds only some of its skills.
fn rewritten_plainly(skills: [Skill], changes: [SkillChange]) -> List<Skill>? {
  var names: List<Skill> = skills
  for made in changes {
    if not [0, made.from.size].has(names.count(name => made.from.has(name))) { return none }
    var next = List<Skill>()
    for name in names {
      if not made.from.has(name) {
        next.push(name)
      } else if not next.has(made.to[0]) {
        next.extend(made.to)
      }
    }

    names = next
  }

  names
}

// A u8 picks one of the course's skills.
type Regrouping = rename(u8) | rename_and_back(u8) | split(u8, parts: u8) | combine(u8, u8)

fn picked(skills: [Skill], choice: Int) -> Skill { skills[choice % skills.size] }

test "after any changes, an old lesson has the skills that rewriting it would give" (
  steps: List<Regrouping>,
) {
  taken = lesson("Old", "a b c d e f")
  var current: List<Skill> = ["a", "b", "c", "other", "d", "e", "f"]
  var changes = List<SkillChange>()
  for i, step in steps {
    made: List<SkillChange> = match step {
      :rename(at) => [change(picked(current, at), "{i}")]
      :rename_and_back(at) => [
        change(picked(current, at), "{i}"),
        change("{i}", picked(current, at)),
      ]
      :split(at, parts) => [
        change(picked(current, at), List.filled_by(2 + parts % 9, j => "{i}.{j}").join(" ")),
      ]
      :combine(at, other) => [change("{picked(current, at)} {picked(current, other)}", "{i}")]
    }

    current = rewritten_plainly(current, made) else continue
    changes.extend(made)
    if rewritten_plainly(taken.skills, changes) is some(due) and due.size <= 30 {
      expect skills_after(taken, changes) == due
    } else {
      expect skills_after(taken, changes) fails _
    }
  }
}

// An account has room for about this many changes.
test "an old lesson follows 40,000 changes, through which it has 180,000 skills" {
  set_time_limit(120s)
  var splits = List<SkillChange>(), combines = List<SkillChange>()
  for i in 0..20_000 {
    rest = List.filled_by(9, j => "{i}.{j}").join(" ")
    splits.push(change("s{i}", "{rest} s{i + 1}"))
    combines.push(change("{rest} c{i + 1}", "c{i}"))
  }

  changes = splits + [change("s20000", "c20000")] + combines.reversed()
  expect skills_after(lesson("Old", "a s0 z"), changes) == ["a", "c0", "z"]
}
