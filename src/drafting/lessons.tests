import server/scenarios
import ../helpers/authors { start_course }
import ../helpers/values { lesson }
import ../main { play }

test "an author adds, moves and removes lessons, and can start over" with scenarios {
  play(() => {
    ann = start_course("ann")
    for title in ["A", "B", "C"] { ann.add(title, 10, "Tamping") }
    ann.client.send(
      Server.drafting.move_lesson(ann.course_id, ann.lesson("A").id, ann.lesson("C").id)
    )
    expect ann.titles() == ["B", "A", "C"]
    ann.client.send(Server.drafting.move_lesson(ann.course_id, ann.lesson("B").id, none))
    ann.remove("C")
    expect ann.titles() == ["A", "B"]
    ann.client.send(Server.drafting.discard(Seen.of(ann.outline())))
    expect ann.titles().is_empty()
  })
}

test "an edit keeps the lesson's id, and the spelling that other lessons use" with scenarios {
  play(() => {
    ann = start_course("ann")
    ann.add("A", 10, "Tamping")
    ann.add("B", 10, "dosing")
    was = ann.lesson("B")
    typed = Lesson { ..was, id: ann.lesson("A").id, skills: ["TAMPING", "Dosing"] }
    _ = ann.client.send(Server.drafting.update_lesson(ann.course_id, was.id, Edit.of(was, typed)))
    expect ann.lesson("B") == Lesson { ..was, skills: ["Tamping", "Dosing"] }
  })
}

test "a screen that's behind can't edit, remove or discard what it hasn't shown" with scenarios {
  play(() => {
    ann = start_course("ann")
    ann.add("A", 10, "Tamping")
    (was, old_outline) = (ann.lesson("A"), ann.outline())
    lengthen = Server.drafting.update_lesson(ann.course_id, was.id, Edit.of(was, Lesson {
      ..was,
      minutes: 20,
    }))

    shorten = Server.drafting.update_lesson(ann.course_id, was.id, Edit.of(was, Lesson {
      ..was,
      minutes: 5,
    }))

    _ = ann.client.send(lengthen)
    expect ann.client.send(shorten) fails e and e.code == "changed_elsewhere"
    expect ann.client.send(Server.drafting.remove_lesson(ann.course_id, Seen.of(was))) fails e
      and e.code == "changed_elsewhere"
    expect ann.client.send(Server.drafting.discard(Seen.of(old_outline))) fails e
      and e.code == "changed_elsewhere"
    ann.remove("A")
    expect ann.client.send(shorten) fails e
      and e.message == "That lesson is no longer in the draft."
  })
}

test "an edition can have 200 lessons, and no more" with scenarios {
  set_time_limit(120s)
  play(() => {
    ann = start_course("ann")
    for number in 1..=200 { ann.add("{number}", 10, "Tamping") }
    expect ann.add("201", 10, "Tamping") fails e
      and e.message == "An edition can have up to 200 lessons."
  })
}

test "a lesson is merged only with the one that still follows it" with scenarios {
  play(() => {
    ann = start_course("ann")
    for title in ["A", "B", "C"] { ann.add(title, 10, title) }
    pair = Seen.of((ann.lesson("A"), ann.lesson(each("A", "C"))))
    expect ann.client.send(Server.drafting.merge_lessons(ann.course_id, pair, "AC")) fails e
      and e.message == "Those lessons are no longer next to each other."
  })
}

test "a screen that's behind can't split or merge a lesson that has changed" with scenarios {
  play(() => {
    ann = start_course("ann")
    for title in ["A", "B"] { ann.add(title, 10, "Dosing,Tamping") }
    stale = Lesson { ..ann.lesson("B"), minutes: 30 }
    plan = Split { first_title: "B", second_title: "C", skills: ["Tamping"], minutes: 5 }
    splitting = Server.drafting.split_lesson(ann.course_id, Seen.of(stale), plan)
    merging = Server.drafting.merge_lessons(ann.course_id, Seen.of((ann.lesson("A"), stale)), "AB")
    expect ann.client.send(splitting) fails e and e.code == "changed_elsewhere"
    expect ann.client.send(merging) fails e and e.code == "changed_elsewhere"
  })
}

test "a lesson isn't moved to the end when the one that it was put before has gone" with scenarios {
  play(() => {
    ann = start_course("ann")
    for title in ["A", "B", "C"] { ann.add(title, 10, title) }
    moving =
      Server.drafting.move_lesson(ann.course_id, ann.lesson("B").id, ann.lesson(each("A", "B")).id)
    ann.remove("A")
    reply = ann.client.post_call(moving)
    expect ann.titles() == ["B", "C"]
    expect reply.contains("The draft has changed, so that lesson wasn't moved.")
  })
}

fn split_espresso(skills: List<Skill>, minutes: Minutes) -> (Lesson, Lesson) {
  plan = Split { first_title: "A", second_title: "B", skills, minutes }
  split(lesson("Espresso", "grind tamp", minutes: 60), plan, "new")
}

test "a split leaves something for each half" {
  expect split_espresso(["oat"], 20) fails e
    and e.message == "Choose a skill for the second lesson."
  expect split_espresso(["grind", "tamp"], 20) fails e
    and e.message == "Leave a skill for the first lesson."
  expect split_espresso(["tamp"], 60) fails e
    and e.message == "Leave some time for the first lesson."
}

test "a merge lists a shared skill once, and keeps both lessons' notes" {
  first = Lesson { ..lesson("A", "steam pour"), notes: "Bring a jug." }
  second = Lesson { ..lesson("B", "pour oat"), notes: "And a cloth." }
  both = merged(first, second, "Milk")
  expect both.skills == ["steam", "pour", "oat"] and both.notes == "Bring a jug.\n\nAnd a cloth."
}

test "a merge that's too large for one lesson is refused" {
  small = Lesson { ..lesson("A", "steam"), notes: "Bring a jug." }
  large = each(
    lesson("B", "pour", minutes: 6_000),
    lesson("B", List.filled_by(30, i => "{i}").join(" ")),
    Lesson { ..small, notes: "x".repeat(4_000) },
  )
  expect merged(small, large, "Milk") fails e and e.message.ends_with("for one lesson.")
}
