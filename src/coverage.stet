// Which skills a learner's work covers, as those are renamed, split and combined.
//
// Work keeps the names of its own edition. So these functions go through `editions`, which has the
// oldest first, making each one's changes and then adding its work. A `skill` has its name in the
// last of them.
import ../share/syllabus { Edition, Skill, SkillChange }
import ./credit { Work }

// Whether the changes make `skill` from `origin`, or from a part of it. A skill that they leave
// alone comes from itself.
pub spec fn comes_from(skill: Skill, origin: Skill, changes: [SkillChange]) -> Bool {
  change = changes.last() else return skill == origin
  earlier = changes[..changes.size - 1]
  if not change.to.has(skill) { return comes_from(skill, origin, earlier) }
  any part in change.from { comes_from(part, origin, earlier) }
}

pub spec fn teaches_in(number: Int, finished: Work, skill: Skill) -> Bool {
  finished.edition == number and finished.skills.has(skill)
}

// A skill is learned in the last edition, or else all that it comes from was learned before that.
pub spec fn has_learned(editions: [Edition], work: [Work], skill: Skill) -> Bool {
  last = editions.last() else return false
  (any finished in work { teaches_in(last.number, finished, skill) }) or every origin: Skill {
    if comes_from(skill, origin, last.changes) {
      has_learned(editions[..editions.size - 1], work, origin)
    }
  }
}

// Whether work from before the last edition is enough.
pub spec fn inherits(editions: [Edition], work: [Work], skill: Skill) -> Bool {
  last = editions.last() else return false
  every origin: Skill {
    if comes_from(skill, origin, last.changes) {
      has_learned(editions[..editions.size - 1], work, origin)
    }
  }
}

// Whether this work earned the skill, or a part of it, by teaching `name`. A skill is earned by the
// first work that taught it. An earlier edition's comes first, even if the clock has been set back.
pub spec fn earns(
  finished: Work,
  name: Skill,
  skill: Skill,
  editions: [Edition],
  work: [Work],
) -> Bool {
  last = editions.last() else return false
  if inherits(editions, work, skill) {
    return any origin: Skill {
      comes_from(skill, origin, last.changes)
        and earns(finished, name, origin, editions[..editions.size - 1], work)
    }
  }

  name == skill and is_first_to_teach(finished, skill, last.number, work)
}

pub spec fn is_first_to_teach(finished: Work, skill: Skill, number: Int, work: [Work]) -> Bool {
  teaches_in(number, finished, skill) and every other in work {
    if teaches_in(number, other, skill) { finished.done_at <= other.done_at }
  }
}

// `order` has each position in `work`, and has an edition's work in the order that it was done.
pub spec fn is_oldest_first(order: [Int], work: [Work]) -> Bool {
  (every position in order { 0 <= position < work.size })
    and (every position in 0..work.size { order.has(position) })
    and every j in 0..order.size {
      every i in 0..j {
        work[order[i]].edition != work[order[j]].edition
          or work[order[i]].done_at <= work[order[j]].done_at
      }
    }
}

// Gives the work's positions, since sorting the work itself would copy every skill's name.
pub fn oldest_first(work: [Work]) -> List<Int> {
  claim is_oldest_first(result, work)

  List.filled_by(work.size, i => i).sorted_by(i => (work[i].edition, work[i].done_at))
}

// ## When each skill was earned

// A combined skill is earned when the last of its parts is.
pub spec fn is_earned_at(at: Moment, skill: Skill, editions: [Edition], work: [Work]) -> Bool {
  (any finished in work {
    any name: Skill {
      earns(finished, name, skill, editions, work) and finished.done_at == at
    }
  })
    and every finished in work {
      every name: Skill {
        if earns(finished, name, skill, editions, work) { finished.done_at <= at }
      }
    }
}

pub spec fn are_dates(dates: Map<Skill, Moment>, editions: [Edition], work: [Work]) -> Bool {
  every skill: Skill {
    dates.has(skill) == has_learned(editions, work, skill)
      and if dates.get(skill) is some(at) { is_earned_at(at, skill, editions, work) }
  }
}

// Gives each skill that the work covers, with when it was earned.
pub fn dates_earned(editions: [Edition], work: [Work]) -> Map<Skill, Moment> {
  claim are_dates(result, editions, work)

  order = oldest_first(work)
  var dates = Map<Skill, Moment>()
  for edition in editions { advance(edit dates, edition, work, order) }
  dates
}

// Takes `dates` from the edition before to this one.
pub fn advance(edit dates: Map<Skill, Moment>, edition: Edition, work: [Work], order: [Int]) {
  for change in edition.changes {
    parts = change.from.filter_map(part => dates.get(part))
    latest = if parts.size == change.from.size { parts.max() } else { none }
    set_all(edit dates, change.to, latest)
  }

  for position in order {
    finished = work[position]
    if finished.edition != edition.number { continue }
    for skill in finished.skills { _ = dates.get_or_insert(skill, finished.done_at) }
  }
}

fn set_all<T: Copy + Owned>(edit covered: Map<Skill, T>, skills: [Skill], value: T?) {
  for skill in skills {
    if value is some(given) { covered[skill] = given } else { _ = covered.swap_remove(skill) }
  }
}

// ## Which work earned each skill
// Only a path needs this, and it can be far larger than the dates.

// The work at `position` earned a skill, or a part of one, by teaching `name`.
pub data Credit { position: Int, name: Skill }

// The parts of a split share one list.
pub type Credits = Frozen<List<Credit>>

pub fn credits_earned(editions: [Edition], work: [Work]) -> Map<Skill, Credits> {
  order = oldest_first(work)
  var credits = Map<Skill, Credits>()
  for edition in editions {
    for change in edition.changes {
      set_all(edit credits, change.to, joined(credits, change.from))
    }

    for position in order {
      finished = work[position]
      if finished.edition != edition.number { continue }
      for name in finished.skills {
        if not credits.has(name) { credits[name] = Frozen.of([Credit { position, name }]) }
      }
    }
  }

  credits
}

// Gives each credit once, or else splitting and combining a skill would multiply them.
fn joined(credits: Map<Skill, Credits>, parts: [Skill]) -> Credits? {
  if parts is [only] { return credits.get(only) }
  var all = Set<Credit>()
  for part in parts { all.extend(try credits.get(part)) }
  Frozen.of(all.into_list())
}
