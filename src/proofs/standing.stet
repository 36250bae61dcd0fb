// Lemmas for the claims in standing.stet and promises.stet.
part of standing

proof fn later_work_moves_no_date(
  number: Int,
  editions: [Edition],
  at: Moment,
  work: [Work],
  other_at: Moment,
  other: [Work],
) {
  require is_same_work_through(number, work, other), has_completed(editions, work)
  require is_completion_date(at, editions, work), is_completion_date(other_at, editions, other)
  claim at == other_at
}

pub spec fn is_numbered(editions: [Edition]) -> Bool {
  every i, edition in editions { edition.number == i + 1 }
}

pub spec fn is_same_work_through(number: Int, work: [Work], other: [Work]) -> Bool {
  (every finished in work {
    if finished.edition <= number { other.has(finished) }
  })
    and every finished in other {
      if finished.edition <= number { work.has(finished) }
    }
}

// A finish keeps its edition and its date, whatever editions follow and whatever is done in them.
pub proof fn a_finish_is_final(
  reached: Finish,
  editions: [Edition],
  work: [Work],
  later: Finish?,
  later_editions: [Edition],
  later_work: [Work],
) {
  require is_finish(reached, editions, work), is_finish(later, later_editions, later_work)
  require is_numbered(editions), editions.size <= later_editions.size
  require every i, edition in editions { identical(later_editions[i], edition) }
  require is_same_work_through(reached.edition, work, later_work)
  claim later == reached

  completed = editions[..reached.edition]
  prove every i in 0..reached.edition {
    has_completed(editions[..i + 1], work) == has_completed(editions[..i + 1], later_work)
  }

  if later is some(found) {
    later_work_moves_no_date(reached.edition, completed, reached.at, work, found.at, later_work)
  }
}

// An edition's note and date affect no figure, apart from the date of a finish in that edition.
pub proof fn a_draft_counts_as_its_edition(
  forecast: Progress,
  planned: [Edition],
  real: Progress,
  editions: [Edition],
  work: [Work],
) {
  require is_progress(forecast, planned, work), is_progress(real, editions, work)
  require is_numbered(planned), is_numbered(editions), planned.size == editions.size
  require every i in 0..editions.size - 1 { identical(planned[i], editions[i]) }
  require every i, edition in editions { planned[i].lessons == edition.lessons }
  claim is_as_forecast(real, forecast, editions.size)
}
