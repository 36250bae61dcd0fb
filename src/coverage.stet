// Which skills a learner's work covers, as those are renamed, split and combined.
//
// Work keeps the names of its own edition. So these functions go through `editions`, which has the
// oldest first, making each one's changes and then adding its work. A `skill` has its name in the
// last of them.
part proofs/coverage

import ../share/syllabus { ChangedSkills, Edition, Lesson, Skill, SkillChange, still_teaches }
import ./credit { Work }

// Whether the changes make `skill` from `origin`, or from a part of it. A skill that they leave
// alone comes from itself.
pub spec fn comes_from(skill: Skill, origin: Skill, changes: [SkillChange]) -> Bool {
  change = changes.last() else return skill == origin
  earlier = changes[..changes.size - 1]
  if not change.to.has(skill) { return comes_from(skill, origin, earlier) }
  any part in change.from { comes_from(part, origin, earlier) }
}

pub spec fn teaches_in(number: Int, finished: Work, skill: Skill) -> Bool {
  finished.edition == number and finished.skills.has(skill)
}

// A skill is learned in the last edition, or else all that it comes from was learned before that.
pub spec fn has_learned(editions: [Edition], work: [Work], skill: Skill) -> Bool {
  last = editions.last() else return false
  (any finished in work { teaches_in(last.number, finished, skill) }) or every origin: Skill {
    if comes_from(skill, origin, last.changes) {
      has_learned(editions[..editions.size - 1], work, origin)
    }
  }
}

// Whether work from before the last edition is enough.
pub spec fn inherits(editions: [Edition], work: [Work], skill: Skill) -> Bool {
  last = editions.last() else return false
  every origin: Skill {
    if comes_from(skill, origin, last.changes) {
      has_learned(editions[..editions.size - 1], work, origin)
    }
  }
}

// Whether this work earned the skill, or a part of it, by teaching `name`. A skill is earned by the
// first work that taught it. An earlier edition's comes first, even if the clock has been set back.
pub spec fn earns(
  finished: Work,
  name: Skill,
  skill: Skill,
  editions: [Edition],
  work: [Work],
) -> Bool {
  last = editions.last() else return false
  if inherits(editions, work, skill) {
    return any origin: Skill {
      comes_from(skill, origin, last.changes)
        and earns(finished, name, origin, editions[..editions.size - 1], work)
    }
  }

  name == skill and is_first_to_teach(finished, skill, last.number, work)
}

pub spec fn is_first_to_teach(finished: Work, skill: Skill, number: Int, work: [Work]) -> Bool {
  teaches_in(number, finished, skill) and every other in work {
    if teaches_in(number, other, skill) { finished.done_at <= other.done_at }
  }
}

// `topic` has the name of each skill that includes some piece of knowledge. A change only regroups
// skills, so a new one includes it only if an old one did.
pub spec fn adds_nothing_to(topic: Set<Skill>, change: SkillChange) -> Bool {
  if any skill in change.to { topic.has(skill) } {
    any skill in change.from { topic.has(skill) }
  }
}

// No chain of changes credits anyone with knowledge that none of their finished lessons taught.
pub proof fn all_credit_was_taught(
  topic: Set<Skill>,
  editions: [Edition],
  work: [Work],
  skill: Skill,
) {
  require every edition in editions {
    every change in edition.changes { adds_nothing_to(topic, change) }
  }

  require topic.has(skill), has_learned(editions, work, skill)
  claim any finished in work {
    any taught in finished.skills { topic.has(taught) }
  }

  last = editions.last() else return
  earlier = editions[..editions.size - 1]
  a_topic_has_an_origin(topic, skill, last.changes)
  prove every origin: Skill {
    if topic.has(origin) and has_learned(earlier, work, origin) {
      any finished in work {
        any taught in finished.skills { topic.has(taught) }
      }
    }
  } by {
    all_credit_was_taught(topic, earlier, work, origin)
  }
}

// `order` has each position in `work`, and has an edition's work in the order that it was done.
pub spec fn is_oldest_first(order: [Int], work: [Work]) -> Bool {
  (every position in order { 0 <= position < work.size })
    and (every position in 0..work.size { order.has(position) })
    and every j in 0..order.size {
      every i in 0..j {
        work[order[i]].edition != work[order[j]].edition
          or work[order[i]].done_at <= work[order[j]].done_at
      }
    }
}

// Gives the work's positions, since sorting the work itself would copy every skill's name.
pub fn oldest_first(work: [Work]) -> List<Int> {
  claim is_oldest_first(result, work)

  List.filled_by(work.size, i => i).sorted_by(i => (work[i].edition, work[i].done_at))
}

// ## When each skill was earned

// A skill that's been learned has a date, which for a combined skill is that of its last part.
pub spec fn is_date(date: Moment?, skill: Skill, editions: [Edition], work: [Work]) -> Bool {
  at = date else return not has_learned(editions, work, skill)
  has_learned(editions, work, skill)
    and (any finished in work {
      any name: Skill {
        earns(finished, name, skill, editions, work) and finished.done_at == at
      }
    })
    and every finished in work {
      every name: Skill {
        if earns(finished, name, skill, editions, work) { finished.done_at <= at }
      }
    }
}

pub spec fn are_dates(dates: Map<Skill, Moment>, editions: [Edition], work: [Work]) -> Bool {
  every skill: Skill { is_date(dates.get(skill), skill, editions, work) }
}

// Gives each skill that the work covers, with when it was earned.
pub fn dates_earned(editions: [Edition], work: [Work]) -> Map<Skill, Moment> {
  claim are_dates(result, editions, work)

  order = oldest_first(work)
  var dates = Map<Skill, Moment>()
  for i in 0..editions.size {
    invariant are_dates(dates, editions[..i], work)

    advance(edit dates, editions[..i + 1], work, order)
  }

  dates
}

// Takes `dates` on to the last of `editions`, from the one before.
pub fn advance(edit dates: Map<Skill, Moment>, editions: [Edition], work: [Work], order: [Int]) {
  proved require not editions.is_empty() and is_oldest_first(order, work)
  proved require are_dates(dates, editions[..editions.size - 1], work)
  claim are_dates(dates, editions, work)

  edition = editions[editions.size - 1]
  carry_dates(edit dates, edition.changes)
  spec carried = dates
  add_dates(edit dates, edition.number, work, order)
  prove every skill: Skill { is_date(dates.get(skill), skill, editions, work) } by {
    date_advances(skill, old dates, carried, dates.get(skill), editions, work)
  }
}

fn carry_dates(edit dates: Map<Skill, Moment>, changes: [SkillChange]) {
  claim every skill: Skill { is_carried_date(dates.get(skill), skill, old dates, changes) }

  for i, change in changes {
    invariant every skill: Skill {
      is_carried_date(dates.get(skill), skill, old dates, changes[..i])
    }

    spec before = dates
    date = latest(dates, change.from)
    set_all(edit dates, change.to, date)
    prove every skill: Skill {
      is_carried_date(dates.get(skill), skill, old dates, changes[..i + 1])
    } by {
      date_is_carried(dates.get(skill), skill, old dates, before, changes[..i + 1])
    }
  }
}

fn latest(dates: Map<Skill, Moment>, parts: ChangedSkills) -> Moment? {
  claim is_latest(result, dates, parts)

  if not parts.all(part => dates.has(part)) { return none }
  parts.map(part => dates[part]).max()
}

fn set_all<T: Copy + Owned>(edit covered: Map<Skill, T>, skills: [Skill], value: T?) {
  claim every skill: Skill {
    identical(covered.get(skill), if skills.has(skill) { value } else { (old covered).get(skill) })
  }

  for skill in skills {
    if value is some(given) { covered[skill] = given } else { _ = covered.swap_remove(skill) }
  }
}

fn add_dates(edit dates: Map<Skill, Moment>, number: Int, work: [Work], order: [Int]) {
  proved require is_oldest_first(order, work)
  claim every skill: Skill {
    is_added_date(dates.get(skill), skill, old dates, number, work)
  }

  for i, position in order {
    invariant every skill: Skill {
      if dates.has(skill) {
        is_added_date(dates.get(skill), skill, old dates, number, work)
      } else {
        not (old dates).has(skill)
          and every j in 0..i { not teaches_in(number, work[order[j]], skill) }
      }
    }

    finished = work[position]
    if finished.edition == number {
      set_missing(edit dates, finished.skills, _ => finished.done_at)
    }
  }
}

fn set_missing<T: Owned>(edit covered: Map<Skill, T>, skills: [Skill], value: fn(Skill) -> T) {
  for skill in skills {
    if not covered.has(skill) { covered[skill] = value(skill) }
  }
}

// ## Which work earned each skill
// Only a path needs this, and it can be far larger than the dates.

// The work at `position` earned a skill, or a part of one, by teaching `name`.
pub data Credit { position: Int, name: Skill }

// The parts of a split share one list.
pub type Credits = Frozen<List<Credit>>

// A skill that's been learned has only true credits, with one for each of its parts.
pub spec fn is_credited(
  credits: Credits?,
  skill: Skill,
  editions: [Edition],
  work: [Work],
) -> Bool {
  listed = credits else return not has_learned(editions, work, skill)
  has_learned(editions, work, skill)
    and not listed.is_empty()
    and (every credit in listed {
      0 <= credit.position < work.size
        and earns(work[credit.position], credit.name, skill, editions, work)
    })
    and every finished in work {
      every name: Skill {
        if earns(finished, name, skill, editions, work) {
          any credit in listed { credit.name == name }
        }
      }
    }
}

pub fn credits_earned(editions: [Edition], work: [Work]) -> Map<Skill, Credits> {
  claim every skill: Skill { is_credited(result.get(skill), skill, editions, work) }

  order = oldest_first(work)
  var credits = Map<Skill, Credits>()
  for i, edition in editions {
    invariant every skill: Skill { is_credited(credits.get(skill), skill, editions[..i], work) }

    spec before = credits
    carry_credits(edit credits, edition.changes)
    spec carried = credits
    add_credits(edit credits, edition.number, work, order)
    prove every skill: Skill {
      is_credited(credits.get(skill), skill, editions[..i + 1], work)
    } by {
      credit_advances(skill, before, carried, credits.get(skill), editions[..i + 1], work)
    }
  }

  credits
}

fn carry_credits(edit credits: Map<Skill, Credits>, changes: [SkillChange]) {
  claim every skill: Skill {
    is_carried_credit(credits.get(skill), skill, old credits, changes)
  }

  for i, change in changes {
    invariant every skill: Skill {
      is_carried_credit(credits.get(skill), skill, old credits, changes[..i])
    }

    spec before = credits
    all = joined(credits, change.from)
    set_all(edit credits, change.to, all)
    prove every skill: Skill {
      is_carried_credit(credits.get(skill), skill, old credits, changes[..i + 1])
    } by {
      credit_is_carried(credits.get(skill), skill, old credits, before, changes[..i + 1])
    }
  }
}

// Gives each credit once, or else splitting and combining a skill would multiply them.
fn joined(credits: Map<Skill, Credits>, parts: ChangedSkills) -> Credits? {
  claim is_joined(result, credits, parts)

  if parts is [only] { return credits.get(only) }
  var all = Set<Credit>()
  for i, part in parts {
    invariant every earlier in parts[..i] { credits.has(earlier) }
    invariant every credit: Credit {
      all.has(credit) == any earlier in parts[..i] { has_credit(credits.get(earlier), credit) }
    }

    all.extend(try credits.get(part))
  }

  Frozen.of(all.into_list())
}

fn add_credits(edit credits: Map<Skill, Credits>, number: Int, work: [Work], order: [Int]) {
  proved require is_oldest_first(order, work)
  claim every skill: Skill {
    is_added_credit(credits.get(skill), skill, old credits, number, work)
  }

  for i, position in order {
    invariant every skill: Skill {
      if credits.has(skill) {
        is_added_credit(credits.get(skill), skill, old credits, number, work)
      } else {
        not (old credits).has(skill)
          and every j in 0..i { not teaches_in(number, work[order[j]], skill) }
      }
    }

    finished = work[position]
    if finished.edition != number { continue }
    set_missing(edit credits, finished.skills, name => Frozen.of([Credit { position, name }]))
  }
}
