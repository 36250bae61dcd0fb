// Lemmas for the claims in coverage.stet, and the words that its helpers' claims use.
part of coverage

pub proof fn has_an_origin(skill: Skill, changes: [SkillChange]) {
  claim any origin: Skill { comes_from(skill, origin, changes) }

  change = changes.last() else {
    prove comes_from(skill, skill, changes)
    return
  }

  has_an_origin(
    if change.to.has(skill) { change.from[0] } else { skill },
    changes[..changes.size - 1],
  )
}

// The editions make the same changes, whatever their lessons, notes and dates.
pub spec fn change_alike(editions: [Edition], others: [Edition]) -> Bool {
  editions.size == others.size and every i, edition in editions {
    others[i].number == edition.number and others[i].changes == edition.changes
  }
}

// `more` has all of the work that was done in these editions.
pub spec fn has_work_in(editions: [Edition], more: [Work], work: [Work]) -> Bool {
  every finished in work {
    every edition in editions {
      if finished.edition == edition.number { more.has(finished) }
    }
  }
}

pub proof fn more_work_loses_nothing(
  editions: [Edition],
  work: [Work],
  others: [Edition],
  more: [Work],
) {
  require change_alike(editions, others), has_work_in(editions, more, work)
  claim every skill: Skill {
    if has_learned(editions, work, skill) { has_learned(others, more, skill) }
  }

  if editions.is_empty() { return }
  more_work_loses_nothing(editions[..editions.size - 1], work, others[..others.size - 1], more)
}

pub proof fn same_work_earns_alike(
  editions: [Edition],
  work: [Work],
  others: [Edition],
  same: [Work],
) {
  require change_alike(editions, others)
  require has_work_in(editions, same, work), has_work_in(editions, work, same)
  claim every finished in work {
    every name: Skill {
      every skill: Skill {
        if earns(finished, name, skill, editions, work) {
          same.has(finished) and earns(finished, name, skill, others, same)
        }
      }
    }
  }

  if editions.is_empty() { return }
  spec earlier = editions[..editions.size - 1]
  spec earlier_others = others[..others.size - 1]
  same_work_earns_alike(earlier, work, earlier_others, same)
  more_work_loses_nothing(earlier, work, earlier_others, same)
  more_work_loses_nothing(earlier_others, same, earlier, work)
  prove every skill: Skill {
    inherits(editions, work, skill) == inherits(others, same, skill)
  }
}

pub proof fn no_work_covers_nothing(editions: [Edition], work: [Work], skill: Skill) {
  require work.is_empty()
  claim not has_learned(editions, work, skill)

  last = editions.last() else return
  has_an_origin(skill, last.changes)
  prove every origin: Skill { not has_learned(editions[..editions.size - 1], work, origin) } by {
    no_work_covers_nothing(editions[..editions.size - 1], work, origin)
  }
}

proof fn a_topic_has_an_origin(topic: Set<Skill>, skill: Skill, changes: [SkillChange]) {
  require topic.has(skill)
  require every change in changes { adds_nothing_to(topic, change) }
  claim any origin: Skill { comes_from(skill, origin, changes) and topic.has(origin) }

  change = changes.last() else {
    prove comes_from(skill, skill, changes)
    return
  }

  earlier = changes[..changes.size - 1]
  if not change.to.has(skill) {
    a_topic_has_an_origin(topic, skill, earlier)
  } else if change.from.first_where(part => topic.has(part)) is some(part) {
    a_topic_has_an_origin(topic, part, earlier)
  }
}

pub proof fn a_kept_skill_has_an_heir(
  lessons: [Lesson],
  changes: [SkillChange],
  count: Int,
  skill: Skill,
  origin: Skill,
) {
  require 0 <= count <= changes.size
  require comes_from(skill, origin, changes[..count]),
    still_teaches(lessons, changes[count..], skill)
  claim any lesson in lessons {
    any heir in lesson.skills { comes_from(heir, origin, changes) }
  }

  decreases changes.size - count

  change = changes.get(count) else return
  heir = if change.from.has(skill) { change.to[0] } else { skill }
  a_kept_skill_has_an_heir(lessons, changes, count + 1, heir, origin)
}

// ## Dates

spec fn is_latest(date: Moment?, dates: Map<Skill, Moment>, parts: [Skill]) -> Bool {
  at = date else return any part in parts { not dates.has(part) }
  (every part in parts { dates.get(part) is some(other) and other <= at })
    and any part in parts { dates.get(part) == at }
}

spec fn is_carried_date(
  date: Moment?,
  skill: Skill,
  first: Map<Skill, Moment>,
  changes: [SkillChange],
) -> Bool {
  at = date
    else return any origin: Skill { comes_from(skill, origin, changes) and not first.has(origin) }
  (every origin: Skill {
    if comes_from(skill, origin, changes) { first.get(origin) is some(other) and other <= at }
  })
    and any origin: Skill {
      comes_from(skill, origin, changes) and first.get(origin) == at
    }
}

spec fn is_added_date(
  date: Moment?,
  skill: Skill,
  carried: Map<Skill, Moment>,
  number: Int,
  work: [Work],
) -> Bool {
  if carried.has(skill) { return date == carried.get(skill) }
  at = date else return every finished in work { not teaches_in(number, finished, skill) }
  any finished in work {
    is_first_to_teach(finished, skill, number, work) and finished.done_at == at
  }
}

proof fn date_is_carried(
  date: Moment?,
  skill: Skill,
  first: Map<Skill, Moment>,
  before: Map<Skill, Moment>,
  changes: [SkillChange],
) {
  require changes.last() is some(change)
    and if change.to.has(skill) {
      is_latest(date, before, change.from)
    } else {
      date == before.get(skill)
    }

  require every other: Skill {
    is_carried_date(before.get(other), other, first, changes[..changes.size - 1])
  }

  claim is_carried_date(date, skill, first, changes)
}

proof fn date_advances(
  skill: Skill,
  before: Map<Skill, Moment>,
  carried: Map<Skill, Moment>,
  date: Moment?,
  editions: [Edition],
  work: [Work],
) {
  require editions.last() is some(last)
    and is_carried_date(carried.get(skill), skill, before, last.changes)
    and is_added_date(date, skill, carried, last.number, work)
  require are_dates(before, editions[..editions.size - 1], work)
  claim is_date(date, skill, editions, work)

  prove carried.has(skill) == inherits(editions, work, skill)
}

// ## Credits

spec fn has_credit(credits: Credits?, credit: Credit) -> Bool {
  credits is some(listed) and listed.has(credit)
}

spec fn is_joined(all: Credits?, credits: Map<Skill, Credits>, parts: [Skill]) -> Bool {
  if all is none {
    return any part in parts { not credits.has(part) }
  }

  (every part in parts { credits.has(part) }) and every credit: Credit {
    has_credit(all, credit) == any part in parts { has_credit(credits.get(part), credit) }
  }
}

spec fn is_carried_credit(
  credits: Credits?,
  skill: Skill,
  first: Map<Skill, Credits>,
  changes: [SkillChange],
) -> Bool {
  if credits is none {
    return any origin: Skill { comes_from(skill, origin, changes) and not first.has(origin) }
  }

  (every origin: Skill {
    if comes_from(skill, origin, changes) { first.has(origin) }
  })
    and every credit: Credit {
      has_credit(credits, credit) == any origin: Skill {
        comes_from(skill, origin, changes) and has_credit(first.get(origin), credit)
      }
    }
}

spec fn is_added_credit(
  credits: Credits?,
  skill: Skill,
  carried: Map<Skill, Credits>,
  number: Int,
  work: [Work],
) -> Bool {
  if carried.has(skill) { return identical(credits, carried.get(skill)) }
  listed = credits else return every finished in work { not teaches_in(number, finished, skill) }
  listed.size == 1
    and listed[0].name == skill
    and 0 <= listed[0].position < work.size
    and is_first_to_teach(work[listed[0].position], skill, number, work)
}

proof fn credit_is_carried(
  credits: Credits?,
  skill: Skill,
  first: Map<Skill, Credits>,
  before: Map<Skill, Credits>,
  changes: [SkillChange],
) {
  require changes.last() is some(change)
    and if change.to.has(skill) {
      is_joined(credits, before, change.from)
    } else {
      identical(credits, before.get(skill))
    }

  require every other: Skill {
    is_carried_credit(before.get(other), other, first, changes[..changes.size - 1])
  }

  claim is_carried_credit(credits, skill, first, changes)
}

proof fn credit_advances(
  skill: Skill,
  before: Map<Skill, Credits>,
  carried: Map<Skill, Credits>,
  credits: Credits?,
  editions: [Edition],
  work: [Work],
) {
  require editions.last() is some(last)
    and is_carried_credit(carried.get(skill), skill, before, last.changes)
    and is_added_credit(credits, skill, carried, last.number, work)
  require every other: Skill {
    is_credited(before.get(other), other, editions[..editions.size - 1], work)
  }

  claim is_credited(credits, skill, editions, work)

  has_an_origin(skill, editions[editions.size - 1].changes)
  prove carried.has(skill) == inherits(editions, work, skill)
  spec earlier = editions[..editions.size - 1]
  spec changes = editions[editions.size - 1].changes
  if not carried.has(skill) { return }
  prove every origin: Skill {
    if comes_from(skill, origin, changes) {
      before.get(origin) is some(own)
        and is_credited(own, origin, earlier, work)
        and has_credit(own, own[0])
        and every credit in own { has_credit(credits, credit) }
    }
  }

  prove every finished in work {
    every name: Skill {
      every origin: Skill {
        if comes_from(skill, origin, changes) and earns(finished, name, origin, earlier, work) {
          credits is some(listed) and any credit in listed { credit.name == name }
        }
      }
    }
  } by {
    if before.get(origin) is some(own) and own.first_where(it => it.name == name) is some(credit) {
      prove has_credit(credits, credit)
    }
  }
}

pub proof fn credits_come_alike(editions: [Edition], others: [Edition], work: [Work]) {
  require change_alike(editions, others)
  require credits_earned(editions, work) returns _, credits_earned(others, work) returns _
  claim identical(credits_earned(editions, work), credits_earned(others, work))

  prove every i in 0..editions.size + 1 {
    identical(
      credits_earned.given(editions, work).after(i).credits,
      credits_earned.given(others, work).after(i).credits,
    )
  }
}
