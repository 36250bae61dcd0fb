// Renaming, splitting and combining the skills that the draft teaches.
part of drafting

export mutation rename_skill(
  user: User,
  edit db: State,
  course_id: Text,
  skill: Skill,
  name: Skill,
) {
  claim if succeeds and only_changes_skills(old db, course_id) {
    only_changes_skills(db, course_id)
  }

  change_skills(edit db, user, course_id, [skill], [name])
}

export mutation split_skill(
  user: User,
  edit db: State,
  course_id: Text,
  skill: Skill,
  parts: Parts,
) {
  claim if succeeds and only_changes_skills(old db, course_id) {
    only_changes_skills(db, course_id)
  }

  change_skills(edit db, user, course_id, [skill], parts)
}

export mutation combine_skills(
  user: User,
  edit db: State,
  course_id: Text,
  parts: Parts,
  name: Skill,
) {
  claim if succeeds and only_changes_skills(old db, course_id) {
    only_changes_skills(db, course_id)
  }

  change_skills(edit db, user, course_id, parts, [name])
}

fn change_skills(
  edit db: State,
  user: User,
  course_id: Str,
  from: ChangedSkills,
  typed: ChangedSkills,
) {
  claim if succeeds and only_changes_skills(old db, course_id) {
    only_changes_skills(db, course_id)
  }

  var draft = access.draft(db, user, course_id)
  taught = skills_of(draft.lessons)
  if from.first_where(skill => not taught.has(skill)) is some(absent) {
    fail calls.invalid("The draft doesn't teach “{absent}”.")
  }

  if Set.of(from).size < from.size { fail calls.invalid("Choose each skill once.") }
  names = Names(db.editions_of(course_id), draft.changes)
  change = SkillChange { from, to: names.for_change(from, typed, taught) }
  lessons = draft.lessons.map(lesson => rewritten(lesson, change))
  spec current = db.current_lessons(course_id)
  prove if only_changes_skills(db, course_id) {
    names.has_past(from[0]) and only_skills_differ(current, draft.changes + [change], lessons)
  } by {
    is_taught_or_made(current, draft.changes, draft.lessons, from[0])
    a_change_only_changes_skills(current, draft.changes, draft.lessons, change, lessons)
  }

  draft.lessons = lessons

  // Otherwise nobody can have covered those skills, so there's no credit to carry.
  if from.any(skill => names.has_past(skill)) { draft.changes.push(change) }
  save(edit db, user, course_id, draft)
}

// Puts the new names where the first old one stood.
pub fn rewritten(lesson: Lesson, change: SkillChange) -> Lesson {
  require change.to.all(skill => change.from.has(skill) or not lesson.skills.has(skill))
  claim if succeeds { is_rewritten(result, lesson, change) }

  first = lesson.skills.find_where(skill => change.from.has(skill)) else return lesson

  // The lesson would otherwise earn the combined skill without teaching all of it.
  if not change.from.all(skill => lesson.skills.has(skill)) {
    fail calls.invalid(
      "“{lesson.title}” teaches only some of those skills. A lesson has to teach all of them or none."
    )
  }

  rest = lesson.skills[first..].filter(skill => not change.from.has(skill))
  skills = Skills.of(lesson.skills[..first] + change.to + rest)
    else fail calls.invalid("“{lesson.title}” would have over 30 skills.")
  Lesson { ..lesson, skills }
}

// ## What the claims above mean

// The author has at most changed skills, so `standing.changing_skills_costs_nothing` applies.
pub spec fn only_changes_skills(db: State, course_id: Str) -> Bool {
  only_skills_differ(
    db.current_lessons(course_id),
    db.drafted_changes(course_id),
    db.drafted_lessons(course_id),
  )
}

pub proof fn a_new_draft_only_changes_skills(db: State, course_id: Str) {
  require db.drafts.row(course_id) is none
  claim only_changes_skills(db, course_id)
}

// A lesson with all of the old skills has the new ones instead, and one with none is left alone.
pub spec fn is_rewritten(after: Lesson, before: Lesson, change: SkillChange) -> Bool {
  if not every skill in change.from { before.skills.has(skill) } {
    return after == before
      and every skill in change.from + change.to { not before.skills.has(skill) }
  }

  after == Lesson { ..before, skills: after.skills } and every skill: Skill {
    if change.to.has(skill) {
      after.skills.has(skill) and (change.from.has(skill) or not before.skills.has(skill))
    } else {
      after.skills.has(skill) == (before.skills.has(skill) and not change.from.has(skill))
    }
  }
}
