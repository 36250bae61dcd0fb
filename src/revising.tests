import ./helpers/values { lesson }

fn split_espresso(skills: List<Skill>, minutes: Minutes) -> (Lesson, Lesson) {
  plan = Split { first_title: "A", second_title: "B", skills, minutes }
  split(lesson("Espresso", "grind tamp", minutes: 60), plan, "new")
}

test "a split leaves something for each half" {
  expect split_espresso(["oat"], 20) fails e
    and e.message == "Choose a skill for the second lesson."
  expect split_espresso(["grind", "tamp"], 20) fails e
    and e.message == "Leave a skill for the first lesson."
  expect split_espresso(["tamp"], 60) fails e
    and e.message == "Leave some time for the first lesson."
}

test "a merge lists a shared skill once, and keeps both lessons' notes" {
  first = Lesson { ..lesson("A", "steam pour"), notes: "Bring a jug." }
  second = Lesson { ..lesson("B", "pour oat"), notes: "And a cloth." }
  both = merged(first, second, "Milk")
  expect both.skills == ["steam", "pour", "oat"] and both.notes == "Bring a jug.\n\nAnd a cloth."
}

test "a merge that's too large for one lesson is refused" {
  small = Lesson { ..lesson("A", "steam"), notes: "Bring a jug." }
  large = each(
    lesson("B", "pour", minutes: 6_000),
    lesson("B", List.filled_by(30, i => "{i}").join(" ")),
    Lesson { ..small, notes: "x".repeat(4_000) },
  )
  expect merged(small, large, "Milk") fails e and e.message.ends_with("for one lesson.")
}
