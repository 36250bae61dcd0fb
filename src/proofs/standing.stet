// Lemmas for the claims in standing.stet and promises.stet.
part of standing

// A completion rests only on its edition's lessons, the changes so far, and the work done by then.
proof fn completes_alike(editions: [Edition], work: [Work], others: [Edition], same: [Work]) {
  require not editions.is_empty(), change_alike(editions, others)
  require editions[editions.size - 1].lessons == others[others.size - 1].lessons
  require has_work_in(editions, same, work), has_work_in(editions, work, same)
  claim has_completed(editions, work) == has_completed(others, same)
  claim every skill: Skill {
    has_learned(editions, work, skill) == has_learned(others, same, skill)
  }

  coverage.more_work_loses_nothing(editions, work, others, same)
  coverage.more_work_loses_nothing(others, same, editions, work)
}

proof fn later_work_moves_no_date(
  editions: [Edition],
  at: Moment,
  work: [Work],
  other_at: Moment,
  other: [Work],
) {
  require has_work_in(editions, other, work), has_work_in(editions, work, other)
  require is_completion_date(at, editions, work), is_completion_date(other_at, editions, other)
  claim at == other_at

  coverage.same_work_earns_alike(editions, work, editions, other)
  coverage.same_work_earns_alike(editions, other, editions, work)
}

pub proof fn more_work_keeps_a_finish(editions: [Edition], work: [Work], more: [Work]) {
  require every finished in work { more.has(finished) }
  claim if has_finished(editions, work) { has_finished(editions, more) }

  prove every i in 0..editions.size {
    if has_completed(editions[..i + 1], work) { has_completed(editions[..i + 1], more) }
  } by {
    coverage.more_work_loses_nothing(editions[..i + 1], work, editions[..i + 1], more)
  }
}

pub proof fn later_editions_keep_a_finish(editions: [Edition], later: [Edition], work: [Work]) {
  require editions.size <= later.size, every i, edition in editions { identical(later[i], edition) }
  claim if has_finished(editions, work) { has_finished(later, work) }

  prove every i in 0..editions.size { identical(later[..i + 1], editions[..i + 1]) }
}

pub spec fn is_numbered(editions: [Edition]) -> Bool {
  every i, edition in editions { edition.number == i + 1 }
}

pub spec fn is_same_work_through(number: Int, work: [Work], other: [Work]) -> Bool {
  (every finished in work {
    if finished.edition <= number { other.has(finished) }
  })
    and every finished in other {
      if finished.edition <= number { work.has(finished) }
    }
}

// A finish keeps its edition and its date, whatever editions follow and whatever is done in them.
pub proof fn a_finish_is_final(
  reached: Finish,
  editions: [Edition],
  work: [Work],
  later: Finish?,
  later_editions: [Edition],
  later_work: [Work],
) {
  require is_finish(reached, editions, work), is_finish(later, later_editions, later_work)
  require is_numbered(editions), editions.size <= later_editions.size
  require every i, edition in editions { identical(later_editions[i], edition) }
  require is_same_work_through(reached.edition, work, later_work)
  claim later == reached

  prove every i in 0..reached.edition {
    identical(later_editions[..i + 1], editions[..i + 1])
      and has_completed(editions[..i + 1], work) == has_completed(editions[..i + 1], later_work)
  } by {
    completes_alike(editions[..i + 1], work, editions[..i + 1], later_work)
  }

  prove later?.edition == reached.edition

  if later is some(found) {
    later_work_moves_no_date(editions[..reached.edition], reached.at, work, found.at, later_work)
  }
}

// An edition's note and date affect no figure, apart from the date of a finish in that edition.
pub proof fn a_draft_counts_as_its_edition(
  forecast: Progress,
  planned: [Edition],
  real: Progress,
  editions: [Edition],
  work: [Work],
) {
  require is_progress(forecast, planned, work), is_progress(real, editions, work)
  require is_numbered(planned), is_numbered(editions), planned.size == editions.size
  require every i in 0..editions.size - 1 { identical(planned[i], editions[i]) }
  require every i, edition in editions {
    planned[i].lessons == edition.lessons and planned[i].changes == edition.changes
  }

  claim is_as_forecast(real, forecast, editions.size)

  completes_alike(planned, work, editions, work)
  prove every i in 0..editions.size - 1 { identical(planned[..i + 1], editions[..i + 1]) }
  prove every i in 0..editions.size {
    has_completed(planned[..i + 1], work) == has_completed(editions[..i + 1], work)
  }

  prove every lesson: Lesson {
    due_status(planned, lesson, work) == due_status(editions, lesson, work)
  }

  prove real.finish?.edition == forecast.finish?.edition
  if real.finish is some(found)
      and forecast.finish is some(reached)
      and reached.edition < editions.size {
    later_work_moves_no_date(editions[..reached.edition], reached.at, work, found.at, work)
  }
}
