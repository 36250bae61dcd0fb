// The changes that an author makes to her lessons.
import calls
import ../share/syllabus {
  Lesson, Minutes, Notes, Skill, SkillChange, Skills, Title, quoted, still_teaches,
}
import ./coverage { comes_from }

// The second lesson gets these skills and minutes, and the first keeps the rest.
pub data Split { first_title: Title, second_title: Title, skills: List<Skill>, minutes: Minutes }

pub fn split(whole: Lesson, plan: Split, second_id: Str) -> (Lesson, Lesson) {
  // The halves teach just what the whole did, so whoever took it is credited with both.
  claim if succeeds {
    every skill: Skill {
      whole.skills.has(skill) == (result.0.skills.has(skill) or result.1.skills.has(skill))
    }
  }

  claim if succeeds { result.0.minutes + result.1.minutes == whole.minutes }

  moved = Skills.of(whole.skills.filter(skill => plan.skills.has(skill)))
    else fail calls.invalid("Choose a skill for the second lesson.", field: "skills")
  kept = Skills.of(whole.skills.filter(skill => not plan.skills.has(skill)))
    else fail calls.invalid("Leave a skill for the first lesson.", field: "skills")
  minutes_kept = Minutes.of(whole.minutes - plan.minutes)
    else fail calls.invalid("Leave some time for the first lesson.", field: "minutes")

  first = Lesson { ..whole, title: plan.first_title, minutes: minutes_kept, skills: kept }
  (first, Lesson { id: second_id, title: plan.second_title, minutes: plan.minutes, skills: moved })
}

pub fn merged(first: Lesson, second: Lesson, title: Title) -> Lesson {
  claim if succeeds {
    every skill: Skill {
      result.skills.has(skill) == (first.skills.has(skill) or second.skills.has(skill))
    }
  }

  claim if succeeds { result.minutes == first.minutes + second.minutes }

  skills = Skills.of(first.skills + second.skills.filter(skill => not first.skills.has(skill)))
    else fail calls.invalid("Together they teach too many skills for one lesson.")
  minutes = Minutes.of(first.minutes + second.minutes)
    else fail calls.invalid("Together they take too long for one lesson.")
  notes = Notes.of("{first.notes}\n\n{second.notes}".trim())
    else fail calls.invalid("Together their notes are too long for one lesson.")

  Lesson { id: first.id, title, minutes, skills, notes }
}

// A lesson with all of the old skills has the new ones instead, and one with none is left alone.
pub spec fn is_rewritten(after: Lesson, before: Lesson, change: SkillChange) -> Bool {
  if not every skill in change.from { before.skills.has(skill) } {
    return after == before
      and every skill in change.from + change.to { not before.skills.has(skill) }
  }

  after == Lesson { ..before, skills: after.skills } and every skill: Skill {
    if change.to.has(skill) {
      after.skills.has(skill) and (change.from.has(skill) or not before.skills.has(skill))
    } else {
      after.skills.has(skill) == (before.skills.has(skill) and not change.from.has(skill))
    }
  }
}

// Puts the new names where the first old one stood.
pub fn rewritten(lesson: Lesson, change: SkillChange) -> Lesson {
  require change.to.all(skill => change.from.has(skill) or not lesson.skills.has(skill))
  claim if succeeds { is_rewritten(result, lesson, change) }

  first = lesson.skills.find_where(skill => change.from.has(skill)) else return lesson

  // The lesson would otherwise earn the combined skill without teaching all of it.
  if not change.from.all(skill => lesson.skills.has(skill)) {
    fail calls.invalid(
      "“{lesson.title}” teaches only some of those skills. A lesson has to teach all of them or none."
    )
  }

  rest = lesson.skills[first..].filter(skill => not change.from.has(skill))
  skills = Skills.of(lesson.skills[..first] + change.to + rest)
    else fail calls.invalid("“{lesson.title}” would have over 30 skills.")
  Lesson { ..lesson, skills }
}

// The last of the changes to name the skill took that name away.
pub spec fn is_replaced(skill: Skill, changes: [SkillChange]) -> Bool {
  change = changes.last() else return false
  not change.to.has(skill)
    and (change.from.has(skill) or is_replaced(skill, changes[..changes.size - 1]))
}

// `after` teaches all that the skills of `before` have become by these changes, and nothing else.
pub spec fn is_brought_forward(after: Lesson, before: Lesson, changes: [SkillChange]) -> Bool {
  (every skill in before.skills { still_teaches([after], changes, skill) })
    and every skill in after.skills { is_taught_by(before, changes, skill) }
}

// The skill still has this name, and the lesson taught all that it comes from.
pub spec fn is_taught_by(lesson: Lesson, changes: [SkillChange], skill: Skill) -> Bool {
  not is_replaced(skill, changes) and every origin: Skill {
    if comes_from(skill, origin, changes) { lesson.skills.has(origin) }
  }
}

// Gives what the skills of a published lesson have become, by the changes since its edition. Unlike
// a lesson in the draft, it may have over 30 along the way.
pub fn skills_after(lesson: Lesson, changes: [SkillChange]) -> Skills {
  claim every after: Lesson {
    if succeeds and after.skills == result { is_brought_forward(after, lesson, changes) }
  }

  var taught = Set.of(lesson.skills)
  for i, change in changes {
    invariant every skill: Skill {
      if taught.has(skill) { is_taught_by(lesson, changes[..i], skill) }
    }

    invariant every after: Lesson {
      if every skill: Skill {
        if taught.has(skill) { still_teaches([after], changes[i..], skill) }
      } {
        every skill in lesson.skills { still_teaches([after], changes, skill) }
      }
    }

    if change.to.any(skill => taught.has(skill) and not change.from.has(skill)) {
      panic("a name is never given to a second skill")
    }

    if not change.from.any(skill => taught.has(skill)) { continue }

    // The lesson would otherwise earn the combined skill without teaching all of it.
    missing = change.from.filter(skill => not taught.has(skill))
    if not missing.is_empty() {
      fail calls.invalid(
        "“{lesson.title}” can't be added, since it teaches only part of what was combined into {quoted(change.to)}. It lacks {quoted(missing)}."
      )
    }

    syllabus.remove_all(edit taught, change.from)
    taught.extend(change.to)
  }

  skills = Skills.of(taught.into_list())
    else fail calls.invalid("“{lesson.title}” can't be added, since it would have over 30 skills.")
  in_place_of(lesson.skills, changes, skills)
}

// Orders the skills that `earlier` became, with each change's new names where its first old one
// stood. Rewriting a list for each change would be too slow, since splits can make that very long.
fn in_place_of(earlier: [Skill], changes: [SkillChange], skills: Skills) -> Skills {
  claim is_permutation(result, skills)

  // This goes back in time, with the positions in `skills` of what each name becomes.
  var becomes = Map<Skill, List<Int>>()
  for position, skill in skills { becomes[skill] = [position] }
  for change in reverse changes {
    positions = Set.of(change.to.flat_map(name => becomes.swap_remove(name) else [])).into_list()
    if positions.is_empty() { continue }
    for name in change.from { becomes[name] = positions }
  }

  // Sorting by this means that no slip above can add a skill or lose one.
  order = Set.of(earlier.flat_map(name => becomes[name])).into_list().map(at => skills[at])
  Skills(skills.sorted_by(skill => order.find(skill) else panic("it comes from an earlier one")))
}
