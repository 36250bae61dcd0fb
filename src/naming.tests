import ./helpers/values { change, edition, lesson }

// Edition 1 teaches `skills`, and the draft has these changes.
fn course(skills: List<Skill>, drafted: [SkillChange]) -> Names {
  Names([edition(1, [Lesson { ..lesson("All", "any"), skills }])], drafted)
}

test "a new name is saved with single spaces, and differs from every other" {
  names = course(["Airway", "Head tilt", "CPR"], [change("Airway", "Open Clear")])
  expect names.for_change(["CPR"], [" Chest \u{a0}push "], ["Burns"]) == ["Chest push"]
  (typed, existing) = each(("head  TILT", "Head tilt"), ("OPEN", "Open"), ("burns", "Burns"))
  expect names.for_change(["CPR"], [typed], ["Burns"]) fails e
    and e.message == "This course already has a skill called “{existing}”."
  expect names.for_change(["CPR"], ["Adult", "adult"], []) fails e
    and e.message == "Give each new skill a different name."
  expect names.for_change(["CPR"], ["CPR "], []) fails e and e.message == "That's already its name."
}

test "only a rename may keep a name, or go back to one that the same skill had" {
  names = course(
    ["a", "x", "y"],
    [change("a", "b"), change("b", "c"), change("x y", "both"), change("both", "joined")],
  )

  for typed in [Skill("a"), "B", "C"] {
    expect names.for_change(["c"], [copy typed], []) == [copy typed]
    expect names.for_change(["c"], [copy typed, "d"], []) fails _
    expect names.for_change(["c", "joined"], [copy typed], []) fails _
    expect names.for_change(["joined"], [copy typed], []) fails _
  }

  expect names.for_change(["joined"], ["both"], []) == ["both"]
  expect names.for_change(["joined"], ["x"], []) fails e
    and e.message == "“x” can't be used, since it became “joined”."
}

test "a lesson can't have a replaced name, and is told what that is by now" {
  names = course(["a"], [change("a", "b"), change("b", "c d"), change("d", "D")])
  expect names.for_lesson(["C", "d"], []) == ["c", "D"]
  expect names.for_lesson([each("A", "b")], []) fails e
    and e.message.ends_with("can't be used, since it became “c” and “D”.")

  many = course(["a"], [change("a", "0 1 2 3 4 5 6 7 8 9"), change("9", "x y z")])
  expect many.for_lesson(["a"], []) fails e and e.message.ends_with("“8”, “x” and 2 more.")
}

test "a name that's gone back to can be typed again, and the one between can't" {
  names = course(["a"], [change("a", "b"), change("b", "a")])
  expect names.for_lesson(["A"], []) == ["a"] and names.published_skills() == ["a"]
  expect names.for_lesson(["b"], []) fails e and e.message.ends_with("it became “a”.")
}

test "a skill that comes partly from an unpublished one has a past, but isn't published" {
  names = course(["a", "z"], [change("a new", "both"), change("z", "y")])
  expect names.published_skills() == ["y"]
  expect names.has_past("both") and not names.has_past("other")
  expect names.for_lesson(["BOTH"], []) == ["both"]
  expect names.for_lesson(["new"], []) fails e and e.message.ends_with("it became “both”.")
}

test "a rename never joins a look-alike to another, and leaves the other as it was" {
  (one, two) = (Skill("Head tilt"), Skill("Head  tilt"))
  both = course([copy two, copy one], [])
  expect both.for_change([copy two], [each("head tilt", "Head   tilt")], []) fails e
    and e.message == "This course already has a skill called “Head tilt”."
  expect both.for_change([copy two], ["Head  Tilt"], []) == ["Head  Tilt"]
  expect course([copy two], []).for_change([copy two], [copy one], []) == [copy one]

  renamed = course([copy two, copy one], [SkillChange { from: [copy two], to: ["Chin lift"] }])
  expect renamed.for_lesson(["head   tilt"], []) == [copy one]
  expect renamed.for_lesson([copy two], []) fails e and e.message.ends_with("“Chin lift”.")
  expect renamed.for_change(["Chin lift"], [copy two], []) == [copy two]
}
