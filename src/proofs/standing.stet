// Lemmas about the date of a finish.
part of standing

proof fn sources_are_what_counts(steps: [Step], edition: Edition, work: [Work]) {
  require credit.is_path(steps, edition, work)
  claim every step in steps {
    every source in step.sources {
      any finished in work {
        counts_toward(edition, finished, work) and finished.done_at == source.lesson.done_at
      }
    }
  }

  claim every finished in work {
    if counts_toward(edition, finished, work) {
      any step in steps {
        any source in step.sources { source.lesson.done_at == finished.done_at }
      }
    }
  }
}

proof fn later_work_completes_nothing(edition: Edition, work: [Work], other: [Work]) {
  require is_same_work_through(edition.number, work, other)
  claim has_completed(edition, work) == has_completed(edition, other)
}

proof fn still_counts(edition: Edition, finished: Work, work: [Work], other: [Work]) {
  require is_same_work_through(edition.number, work, other), has_completed(edition, work)
  require work.has(finished), counts_toward(edition, finished, work)
  claim other.has(finished) and counts_toward(edition, finished, other)

  prove finished.edition <= edition.number
}

proof fn later_work_moves_no_date(
  edition: Edition,
  at: Moment,
  work: [Work],
  other_at: Moment,
  other: [Work],
) {
  require is_same_work_through(edition.number, work, other), has_completed(edition, work)
  require is_completion_date(at, edition, work), is_completion_date(other_at, edition, other)
  claim at == other_at

  later_work_completes_nothing(edition, work, other)
  prove every finished in work {
    if counts_toward(edition, finished, work) { finished.done_at <= other_at }
  } by {
    still_counts(edition, finished, work, other)
  }

  prove every finished in other {
    if counts_toward(edition, finished, other) { finished.done_at <= at }
  } by {
    still_counts(edition, finished, other, work)
  }
}
