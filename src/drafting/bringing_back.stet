// Adding a lesson of a published edition to the draft, with its skills under today's names.
part of drafting

// Adds a copy of a lesson of edition `number`, and gives the skills that it now teaches.
export mutation bring_back_lesson(
  user: User,
  edit db: State,
  edit tx: Tx,
  course_id: Text,
  number: Int,
  id: Text,
) -> Skills {
  claim if fails { identical(db, old db) }
  claim identical(db, State { ..old db, drafts: db.drafts })
  claim db.drafts.differs_only_at(old db.drafts, course_id)
  claim db.drafted_changes(course_id) == old db.drafted_changes(course_id)
  claim if succeeds {
    db.drafted_lessons(course_id).last() is some(added)
      and db.drafted_lessons(course_id) == old db.drafted_lessons(course_id) + [added]
      and db.editions.row((course_id, number)) is some(source)
      and any was in source.lessons {
        was.id == id
          and added == Lesson { ..was, id: added.id, skills: result }
          and is_brought_forward(added, was, changes_since(old db, course_id, number))
      }
  }

  var draft = access.draft(db, user, course_id)
  edition =
    db.editions.get((course_id, number)) else fail calls.not_found("There's no such edition.")
  lesson = edition.lessons.first_where(it => it.id == id)
    else fail calls.not_found("That lesson isn't in edition {number}.")
  later = db.editions_of(course_id)[number..].flat_map(it => it.changes)
  skills = skills_after(lesson, later + draft.changes)
  draft.lessons.push(Lesson { ..lesson, id: tx.new_id(), skills })
  save(edit db, user, course_id, draft)
  skills
}

// Gives what the skills of a published lesson have become, by the changes since its edition. Unlike
// a lesson in the draft, it may have over 30 along the way.
pub fn skills_after(lesson: Lesson, changes: [SkillChange]) -> Skills {
  claim every after: Lesson {
    if succeeds and after.skills == result { is_brought_forward(after, lesson, changes) }
  }

  var taught = Set.of(lesson.skills)
  for i, change in changes {
    invariant every skill: Skill {
      if taught.has(skill) { is_taught_by(lesson, changes[..i], skill) }
    }

    invariant every after: Lesson {
      if every skill: Skill {
        if taught.has(skill) { still_teaches([after], changes[i..], skill) }
      } {
        every skill in lesson.skills { still_teaches([after], changes, skill) }
      }
    }

    if change.to.any(skill => taught.has(skill) and not change.from.has(skill)) {
      panic("a name is never given to a second skill")
    }

    if not change.from.any(skill => taught.has(skill)) { continue }

    // The lesson would otherwise earn the combined skill without teaching all of it.
    missing = change.from.filter(skill => not taught.has(skill))
    if not missing.is_empty() {
      fail calls.invalid(
        "“{lesson.title}” can't be added, since it teaches only part of what was combined into {quoted(change.to)}. It lacks {quoted(missing)}."
      )
    }

    syllabus.remove_all(edit taught, change.from)
    taught.extend(change.to)
  }

  skills = Skills.of(taught.into_list())
    else fail calls.invalid("“{lesson.title}” can't be added, since it would have over 30 skills.")
  in_place_of(lesson.skills, changes, skills)
}

// Orders the skills that `earlier` became, with each change's new names where its first old one
// stood. Rewriting a list for each change would be too slow, since splits can make that very long.
fn in_place_of(earlier: [Skill], changes: [SkillChange], skills: Skills) -> Skills {
  claim is_permutation(result, skills)

  // This goes back in time, with the positions in `skills` of what each name becomes.
  var becomes = Map<Skill, List<Int>>()
  for position, skill in skills { becomes[skill] = [position] }
  for change in reverse changes {
    positions = Set.of(change.to.flat_map(name => becomes.swap_remove(name) else [])).into_list()
    if positions.is_empty() { continue }
    for name in change.from { becomes[name] = positions }
  }

  // Sorting by this means that no slip above can add a skill or lose one.
  order = Set.of(earlier.flat_map(name => becomes[name])).into_list().map(at => skills[at])
  Skills(skills.sorted_by(skill => order.find(skill) else panic("it comes from an earlier one")))
}

// ## What the claims above mean

// The changes to skills that have been made since edition `number`, in order.
pub spec fn changes_since(db: State, course_id: Str, number: Int) -> [SkillChange] {
  db.editions_of(course_id)[number..].flat_map(it => it.changes) + db.drafted_changes(course_id)
}

// `after` teaches all that the skills of `before` have become by these changes, and nothing else.
pub spec fn is_brought_forward(after: Lesson, before: Lesson, changes: [SkillChange]) -> Bool {
  (every skill in before.skills { still_teaches([after], changes, skill) })
    and every skill in after.skills { is_taught_by(before, changes, skill) }
}

// The skill still has this name, and the lesson taught all that it comes from.
pub spec fn is_taught_by(lesson: Lesson, changes: [SkillChange], skill: Skill) -> Bool {
  not is_replaced(skill, changes) and every origin: Skill {
    if comes_from(skill, origin, changes) { lesson.skills.has(origin) }
  }
}

// The last of the changes to name the skill took that name away.
pub spec fn is_replaced(skill: Skill, changes: [SkillChange]) -> Bool {
  change = changes.last() else return false
  not change.to.has(skill)
    and (change.from.has(skill) or is_replaced(skill, changes[..changes.size - 1]))
}
