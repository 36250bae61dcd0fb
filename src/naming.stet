// The names that a course has given its skills, and which of them a typed name may be.
// share/skill_names.stet says when two names are one skill.
//
// Credit goes by names, so a name never comes to mean another skill, even once it's been replaced.
import calls
import unicode
import ../share/skill_names { Spellings, respelled }
import ../share/syllabus {
  ChangedSkills, Edition, Lesson, Skill, SkillChange, Skills, became, quoted,
}

pub type Names {
  // Those that an edition has taught, or that come only from such skills.
  published: Set<Skill> = Set(),
  made: Set<Skill> = Set(),  // by a change
  replaced: Set<Skill> = Set(),
  changes: List<Frozen<List<SkillChange>>> = [],  // by edition, with the draft's last
}

// `drafted` has the draft's changes.
pub fn Names.new(editions: [Edition], drafted: [SkillChange]) -> Names {
  claim every edition in editions {
    every lesson in edition.lessons {
      every skill in lesson.skills { result.has_past(skill) }
    }
  }

  claim every change in drafted {
    every skill in change.to { result.has_past(skill) }
  }

  var names = Names {}
  for i, edition in editions {
    invariant every earlier in editions[..i] {
      every lesson in earlier.lessons {
        every skill in lesson.skills { names.published.has(skill) }
      }
    }

    names.add_changes(edition.changes)
    names.add_lessons(edition.lessons)
  }

  names.add_changes(Frozen.of(copy drafted))
  names
}

fn Names.add_lessons(edit self, lessons: [Lesson]) {
  claim every skill: Skill {
    @published.has(skill)
      == ((old @published).has(skill) or any lesson in lessons { lesson.skills.has(skill) })
  }

  for lesson in lessons { @published.extend(lesson.skills) }
}

fn Names.add_changes(edit self, changes: Frozen<List<SkillChange>>) {
  claim every skill: Skill {
    if (old @published).has(skill) { @published.has(skill) }
  }

  claim every change in changes {
    every skill in change.to { @made.has(skill) }
  }

  for change in changes {
    if change.from.all(skill => @published.has(skill)) { @published.extend(change.to) }
    @made.extend(change.to)
    @replaced.extend(change.from)
    syllabus.remove_all(edit @replaced, change.to)
  }

  @changes.push(changes)
}

// The skills that learners may have covered, by the names that the draft has for them.
pub fn Names.published_skills(self) -> List<Skill> {
  var skills = @published.keys()
  skills.retain(skill => not @replaced.has(skill))
  skills
}

// Whether the skill has been published, or comes at least partly from one that has.
pub fn Names.has_past(self, skill: Skill) -> Bool { @published.has(skill) or @made.has(skill) }

// `drafted` has the skills of the draft's lessons. Replaced names come last, so that a skill whose
// capitals were changed is found by its new ones.
fn Names.all(self, drafted: [Skill]) -> List<Skill> {
  others = @made.keys().filter(skill => not @published.has(skill) and not @replaced.has(skill))
  @published_skills() + others + drafted + @replaced.keys()
}

// Matches the names in a lesson's form with the course's. `drafted` has the skills of the draft's
// other lessons, and `own` those that this one had.
pub fn Names.for_lesson(self, typed: [Skill], drafted: [Skill], own: [Skill] = []) -> Skills {
  skills = respelled(typed, @all(drafted), own)
  if skills.first_where(skill => @replaced.has(skill)) is some(gone) { fail @refusal(gone) }
  Skills.of(skills) else fail calls.invalid("List at least one skill.")
}

// Gives the typed names as they're saved, if they may replace the skills in `from`.
pub fn Names.for_change(
  self,
  from: [Skill],
  typed: ChangedSkills,
  drafted: [Skill],
) -> ChangedSkills {
  own = if from is [skill] and typed.size == 1 { @names_of(skill) } else { Set<Skill>() }
  others = @all(drafted).filter(name => not own.has(name))
  (own_names, taken) = (Spellings(own.keys()), Spellings(others))

  var names = List<Skill>(), given = Spellings([])
  for entry in typed {
    name = Skill.of(unicode.trim(entry)) else fail calls.invalid("Enter a name for each skill.")

    // A skill's own name keeps its spacing, which may be all that tells it from a look-alike.
    if own_names.find_spaced_as(name) is not none and not others.has(name) {
      names.push(name)
      continue
    }

    if taken.find(name) is some(other) { fail @refusal(other) }
    if given.find(name) is not none { fail calls.invalid("Give each new skill a different name.") }
    names.push(given.add_new(name))
  }

  if names == from { fail calls.invalid("That's already its name.") }
  ChangedSkills(names)
}

// A skill's name, and its former ones. What it was split or combined from was another skill.
fn Names.names_of(self, skill: Skill) -> Set<Skill> {
  var names = Set.of([copy skill]), earliest: Skill = skill
  for changes in reverse @changes {
    for change in reverse changes {
      if not change.to.has(earliest) { continue }
      if change.from.size > 1 or change.to.size > 1 { return names }
      earliest = change.from[0]
      names.add(earliest)
    }
  }

  names
}

// Says that the name is in use, or else what it has become by now.
fn Names.refusal(self, name: Skill) -> calls.CallError {
  if not @replaced.has(name) {
    return calls.invalid("This course already has a skill called “{name}”.")
  }

  var current = Set.of([copy name])
  for changes in @changes { current = became(current, changes) }
  calls.invalid("“{name}” can't be used, since it became {quoted(current.into_list())}.")
}
