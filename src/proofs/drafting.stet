// Lemmas for the claim on changes to skills.
part of drafting

proof fn is_unchanged_or_made(skill: Skill, changes: [SkillChange]) {
  claim comes_from(skill, skill, changes) or any change in changes { change.to.has(skill) }

  if not changes.is_empty() { is_unchanged_or_made(skill, changes[..changes.size - 1]) }
}

proof fn is_taught_or_made(
  current: [Lesson],
  changes: [SkillChange],
  lessons: [Lesson],
  skill: Skill,
) {
  require only_skills_differ(current, changes, lessons), teaches(lessons, skill)
  claim teaches(current, skill) or any change in changes { change.to.has(skill) }

  is_unchanged_or_made(skill, changes)
}

proof fn a_change_only_changes_skills(
  current: [Lesson],
  changes: [SkillChange],
  before: [Lesson],
  change: SkillChange,
  after: [Lesson],
) {
  require only_skills_differ(current, changes, before)
  require after.size == before.size,
    every i, lesson in after { is_rewritten(lesson, before[i], change) }
  claim only_skills_differ(current, changes + [change], after)

  prove identical((changes + [change])[..changes.size], changes)
  prove change.to.has(change.to[0])
}
