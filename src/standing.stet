// Whether a learner has finished a course, and how much they have left.
//
// A standing is never saved. It's worked out from the course's editions and the learner's work, so
// publishing has no learners to convert, and can't miss one who finished a moment ago.
part proofs/standing

import ../share/syllabus { Edition, Lesson }
import ./credit { Status, Step, Work, due_status, earns, has_learned_all }

// The first edition that a learner completed, and when.
pub data Finish { edition: Int, at: Moment }

// How much of an edition is checked off, credited or still to do.
pub data Portion { lessons: Int = 0, minutes: Int = 0 }

pub data Progress {
  done: Portion,
  credited: Portion,
  to_do: Portion,
  minutes_left: Int,
  finish: Finish?,
}

// Work that was done after an edition was replaced doesn't count toward finishing that edition.
pub spec fn has_completed(edition: Edition, work: [Work]) -> Bool {
  every lesson in edition.lessons {
    every skill in lesson.skills {
      any finished in work {
        finished.edition <= edition.number and finished.skills.has(skill)
      }
    }
  }
}

pub spec fn has_finished(editions: [Edition], work: [Work]) -> Bool {
  any edition in editions { has_completed(edition, work) }
}

// That's when its last skill was earned, unless all of them were before the edition came out.
pub spec fn is_completion_date(at: Moment, edition: Edition, work: [Work]) -> Bool {
  edition.published_at <= at
    and (every finished in work {
      if counts_toward(edition, finished, work) { finished.done_at <= at }
    })
    and (at == edition.published_at or any finished in work {
      counts_toward(edition, finished, work) and finished.done_at == at
    })
}

pub spec fn counts_toward(edition: Edition, finished: Work, work: [Work]) -> Bool {
  any lesson in edition.lessons {
    any skill in lesson.skills { earns(finished, skill, work) }
  }
}

// A finish is in the first edition that was completed, and is none if there's no such edition.
pub spec fn is_finish(reached: Finish?, editions: [Edition], work: [Work]) -> Bool {
  Finish { edition: number, at } = reached else return not has_finished(editions, work)
  any i, edition in editions {
    edition.number == number
      and has_completed(edition, work)
      and is_completion_date(at, edition, work)
      and every earlier in 0..i { not has_completed(editions[earlier], work) }
  }
}

pub spec fn is_portion(
  portion: Portion,
  status: Status,
  edition: Edition,
  lessons: [Lesson],
  work: [Work],
) -> Bool {
  portion.lessons == lessons.count(lesson => due_status(edition, lesson, work) == status)
    and portion.minutes == lessons.sum(lesson => if due_status(edition, lesson, work) == status {
      lesson.minutes
    } else {
      0
    })
}

// The figures that someone with this work has to be shown, in the last of `editions`.
pub spec fn is_progress(shown: Progress, editions: [Edition], work: [Work]) -> Bool {
  editions.last() is some(current)
    and is_portion(shown.done, :done, current, current.lessons, work)
    and is_portion(shown.credited, :credited, current, current.lessons, work)
    and is_portion(shown.to_do, :to_do, current, current.lessons, work)
    and is_finish(shown.finish, editions, work)
    and shown.minutes_left == if has_finished(editions, work) { 0 } else { shown.to_do.minutes }
}

// However lessons are split, merged or reordered, someone who completed an edition is sent back
// over none of its skills.
pub proof fn reorganizing_costs_nothing(completed: Edition, work: [Work], new_lesson: Lesson) {
  require has_completed(completed, work)
  require every skill in new_lesson.skills {
    any lesson in completed.lessons { lesson.skills.has(skill) }
  }

  claim has_learned_all(work, new_lesson)
}

pub spec fn is_numbered(editions: [Edition]) -> Bool {
  every i, edition in editions { edition.number == i + 1 }
}

pub spec fn is_same_work_through(number: Int, work: [Work], other: [Work]) -> Bool {
  (every finished in work {
    if finished.edition <= number { other.has(finished) }
  })
    and every finished in other {
      if finished.edition <= number { work.has(finished) }
    }
}

// A finish keeps its edition and its date, whatever editions follow and whatever is done in them.
pub proof fn a_finish_is_final(
  reached: Finish,
  editions: [Edition],
  work: [Work],
  later: Finish?,
  later_editions: [Edition],
  later_work: [Work],
) {
  require is_finish(reached, editions, work), is_finish(later, later_editions, later_work)
  require is_numbered(editions), editions.size <= later_editions.size
  require every i, edition in editions { identical(later_editions[i], edition) }
  require is_same_work_through(reached.edition, work, later_work)
  claim later == reached

  completed = editions[reached.edition - 1]
  prove every i in 0..reached.edition {
    has_completed(editions[i], work) == has_completed(editions[i], later_work)
  } by {
    later_work_completes_nothing(editions[i], work, later_work)
  }

  prove has_completed(later_editions[reached.edition - 1], later_work)
  if later is some(found) {
    prove found.edition == reached.edition
    later_work_moves_no_date(completed, reached.at, work, found.at, later_work)
  }
}

// All that may differ is the date of a finish in the new edition, which wasn't out yet.
pub spec fn is_as_forecast(real: Progress, forecast: Progress, new_number: Int) -> Bool {
  real == Progress { ..forecast, finish: real.finish }
    and real.finish?.edition == forecast.finish?.edition
    and (real.finish == forecast.finish or real.finish?.edition == new_number)
}

pub proof fn a_draft_counts_as_its_edition(
  forecast: Progress,
  planned: [Edition],
  real: Progress,
  editions: [Edition],
  work: [Work],
) {
  require is_progress(forecast, planned, work), is_progress(real, editions, work)
  require is_numbered(planned), is_numbered(editions), planned.size == editions.size
  require every i in 0..editions.size - 1 { identical(planned[i], editions[i]) }
  require every i, edition in editions { planned[i].lessons == edition.lessons }
  claim is_as_forecast(real, forecast, editions.size)

  (drafted, published) = (planned[editions.size - 1], editions[editions.size - 1])
  prove every i, edition in editions {
    has_completed(planned[i], work) == has_completed(edition, work)
  }

  prove every lesson: Lesson {
    due_status(drafted, lesson, work) == due_status(published, lesson, work)
  }

  prove has_finished(planned, work) == has_finished(editions, work)
  prove real.done == forecast.done
    and real.credited == forecast.credited
    and real.to_do == forecast.to_do
  prove real.finish?.edition == forecast.finish?.edition
}

fn completes(edition: Edition, work: [Work]) -> Bool {
  claim result == has_completed(edition, work)

  covered = credit.covered_skills(work.filter(finished => finished.edition <= edition.number))
  edition.lessons.all(lesson => credit.is_covered(lesson, covered))
}

// `editions` has the oldest first.
pub fn finish(editions: [Edition], work: [Work]) -> Finish? {
  claim (result is not none) == has_finished(editions, work)
  claim is_finish(result, editions, work)

  completed = try editions.first_where(edition => completes(edition, work))
  Finish { edition: completed.number, at: completed_at(completed, work) }
}

fn completed_at(edition: Edition, work: [Work]) -> Moment {
  claim is_completion_date(result, edition, work)

  steps = credit.path(edition, work)
  sources = steps.flat_map(step => step.sources)
  proof sources_are_what_counts(steps, edition, work)
  prove every source in sources {
    any step in steps { step.sources.has(source) }
  }

  prove every source in sources {
    any finished in work {
      counts_toward(edition, finished, work) and finished.done_at == source.lesson.done_at
    }
  }

  prove every finished in work {
    if counts_toward(edition, finished, work) {
      any source in sources { source.lesson.done_at == finished.done_at }
    }
  }

  last_work = sources.map(source => source.lesson.done_at).max() else edition.published_at
  max(last_work, edition.published_at)
}

// Gives a learner's progress in the last of `editions`.
pub fn progress(editions: [Edition], work: [Work]) -> Progress {
  require not editions.is_empty()
  claim is_progress(result, editions, work)

  current = editions[editions.size - 1]
  statuses = credit.statuses(current, work)
  var done = Portion {}, credited = Portion {}, to_do = Portion {}
  for i, lesson in current.lessons {
    invariant is_portion(done, :done, current, current.lessons[..i], work)
    invariant is_portion(credited, :credited, current, current.lessons[..i], work)
    invariant is_portion(to_do, :to_do, current, current.lessons[..i], work)

    match statuses[i] {
      :done => done.add(lesson)
      :credited => credited.add(lesson)
      :to_do => to_do.add(lesson)
    }
  }

  reached = finish(editions, work)
  minutes_left = if reached is none { to_do.minutes } else { 0 }
  Progress { done, credited, to_do, minutes_left, finish: reached }
}

fn Portion.add(edit self, lesson: Lesson) {
  @lessons += 1
  @minutes += lesson.minutes
}
