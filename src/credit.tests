import ./helpers/values { edition, finished, lesson }

fn explained(shown: Step) -> List<Text> {
  shown.sources.map(source => "{source.lesson.title}: {source.skills.join(" ")}")
}

// The work in these tests is from edition 1, whose lessons don't affect a later edition's credit.
fn second_edition(lessons: [Lesson]) -> List<Edition> { [edition(1, []), edition(2, lessons)] }

test "both halves of a split lesson are credited to the whole" {
  halves = second_edition([lesson("Grinding", "grind"), lesson("Tamping", "tamp")])
  steps = path(halves, [finished(lesson("Espresso", "grind tamp"))])
  expect steps.map(it => it.status) == [:credited, :credited]
  expect steps.flat_map(explained) == ["Espresso: grind", "Espresso: tamp"]
}

test "a merged lesson needs all of its parts" {
  merged = second_edition([lesson("Milk", "steam pour")])
  (steaming, pouring) = (finished(lesson("Steaming", "steam")), finished(lesson("Pouring", "pour")))
  half = copy path(merged, [steaming])[0]
  expect half.status is :to_do and half.missing == ["pour"]
  expect explained(half) == ["Steaming: steam"]

  whole = copy path(merged, [steaming, pouring])[0]
  expect whole.status is :credited and whole.missing.is_empty()
  expect explained(whole) == ["Steaming: steam", "Pouring: pour"]
}

test "a lesson that gains a skill has to be taken again" {
  work = [finished(lesson("Milk", "steam"))]
  expect statuses([edition(1, [lesson("Milk", "steam")])], work) == [:done]
  expect statuses(second_edition([lesson("Milk", "steam")]), work) == [:credited]
  expect statuses(second_edition([lesson("Milk", "steam oat")]), work) == [:to_do]
}

test "old and new work add up to a credit" {
  current = second_edition([lesson("Oat", "oat"), lesson("Review", "steam oat")])
  work = [finished(lesson("Milk", "steam")), finished(current[1].lessons[0], edition: 2)]
  expect statuses(current, work) == [:done, :credited]
}

test "the lesson that was finished first earns a skill, and a tie names only one" {
  review = second_edition([lesson("Review", "steam")])
  late = finished(lesson("Late", "steam"), on_day: 15)
  early = finished(lesson("Early", "steam"), on_day: 12)
  expect explained(path(review, [late, early])[0]) == ["Early: steam"]
  expect path(review, [late, Work { ..early, done_at: late.done_at }])[0].sources.size == 1
}
