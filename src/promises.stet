// Promises that compare what people are shown before and after a change. Nothing calls these
// functions. Each calls the page's own queries, and is proved to return true.
import calls { Seen }
import server/backend { Now, User }
import ../share/syllabus { Edition, Summary }
import ./access
import ./cohort
import ./coverage
import ./credit { Work }
import ./drafting
import ./learning
import ./publishing
import ./standing
import ./state { State }

// `State.rules` proves `keeps_past_of` for every change, so this covers publishing, checking and
// unchecking, leaving, and any mutation that's added later.
pub fn no_change_moves_a_finish(
  before: State,
  after: State,
  changed_by: Str,
  learner: User,
  course_id: Text,
) -> Bool {
  proved require before.is_valid() and after.is_valid() and after.keeps_past_of(before, changed_by)
  claim succeeds and result

  was = learning.journey(learner, before, course_id) catch _ { return true }
  reached = was.course.progress.finish else return true

  // A learner may undo a slip of their own, while the edition that they finished is current.
  if changed_by == learner.id and reached.edition == was.course.edition { return true }

  (editions, later_editions) = (before.editions_of(course_id), after.editions_of(course_id))
  work = access.work(before, learner, course_id, learner.id)
  later_work = access.work(after, learner, course_id, learner.id)
  prove standing.is_numbered(editions) and standing.is_numbered(later_editions)
  prove 1 <= reached.edition <= editions.size
  prove after.editions.row((course_id, editions.size)) is not none
  prove editions.size <= later_editions.size
  prove standing.is_same_work_through(reached.edition, work, later_work)

  // The course is still open to them.
  current = after.current_edition(course_id)
  prove current is not none and after.courses.row(course_id) is not none
  prove after.is_published(course_id)
  later = learning.journey(learner, after, course_id).course.progress.finish
  proof standing.a_finish_is_final(reached, editions, work, later, later_editions, later_work)
  later == reached
}

// That leaves a learner's own ticks and unticks, which only take a finish that they give up.
pub fn no_finish_goes_unasked(
  edit db: State,
  learner: User,
  now: Now,
  lesson_id: Text,
  course_id: Text,
  edition: Int,
  is_done: Bool,
) -> ProofOnly<Bool> {
  proved require db.is_valid()
  claim succeeds and result

  was = learning.journey(learner, db, course_id) catch _ { return proof_only(true) }
  if was.course.progress.finish is none { return proof_only(true) }
  editions = db.editions_of(course_id)
  work = access.work(db, learner, course_id, learner.id)
  prove standing.has_finished(editions, work)
  rests_on_it = standing.rests_on(editions, work, edition, lesson_id)

  learning.set_done(learner, edit db, now, lesson_id, course_id, edition, is_done) catch _ {
    return proof_only(true)
  }

  prove is_done or not rests_on_it
  later = learning.journey(learner, db, course_id) catch _ { return proof_only(not db.is_valid()) }
  later_editions = db.editions_of(course_id)
  later_work = access.work(db, learner, course_id, learner.id)
  prove identical(later_editions, editions)
  prove if db.is_valid() and is_done {
    every it in work { later_work.has(it) }
  }

  prove if db.is_valid() and not is_done {
    standing.is_rest_of(later_work, work, edition, lesson_id)
  } by {
    an_untick_leaves_the_rest(
      old db,
      db,
      (course_id, learner.id, edition, lesson_id),
      work,
      later_work,
    )
  }

  prove if db.is_valid() and is_done { standing.has_finished(editions, later_work) } by {
    standing.more_work_keeps_a_finish(editions, work, later_work)
  }

  prove if db.is_valid() { standing.has_finished(editions, later_work) }
  proof_only(if db.is_valid() { later.course.progress.finish is not none })
}

proof fn an_untick_leaves_the_rest(
  before: State,
  after: State,
  key: (Text, Text, Int, Text),
  work: [Work],
  left: [Work],
) {
  require before.is_work_of(key.0, key.1, work), after.is_work_of(key.0, key.1, left)
  require after.work.differs_only_at(before.work, key), after.work.row(key) is none
  claim standing.is_rest_of(left, work, key.2, key.3)
}

// A preview with no obstacle or refusal can be published, and each learner then gets the figures
// that it showed, apart from the date of a finish that publishing itself brings.
pub fn the_preview_comes_true(
  edit db: State,
  author: User,
  learner: User,
  course_id: Text,
  previewed_at: Now,
  published_at: Now,
  note: Summary,
) -> ProofOnly<Bool> {
  proved require db.is_valid()
  claim succeeds and result

  preview = cohort.preview(author, db, previewed_at, course_id) catch _ { return proof_only(true) }
  if preview.obstacle is not none or preview.size_refusal is not none { return proof_only(true) }
  if not db.enrollments.has((course_id, learner.id)) { return proof_only(true) }

  forecast = preview.forecasts.first_where(it => it.id == learner.id) else return proof_only(false)
  earlier = db.editions_of(course_id)
  planned = cohort.editions_if_published(db, preview.outline, previewed_at)
  work = access.work(db, author, course_id, learner.id)
  prove preview.outline.course_id == course_id and preview.outline.number == earlier.size + 1
  prove planned.size == earlier.size + 1
    and planned[earlier.size].number == planned.size
    and planned[earlier.size].lessons == preview.outline.lessons
    and planned[earlier.size].changes == preview.outline.changes
  prove standing.is_numbered(planned)
  prove standing.is_progress(forecast.drafted, planned, work)

  publishing.publish(author, edit db, published_at, Seen.of(preview.outline), note)
  _ = access.current_edition(db, course_id)

  // If the State isn't valid now, the change isn't saved.
  journey = learning.journey(learner, db, course_id) catch _ {
    return proof_only(not db.is_valid())
  }

  editions = db.editions_of(course_id)
  own_work = access.work(db, learner, course_id, learner.id)
  prove identical(work, own_work)
  prove editions.size == planned.size
  prove if db.is_valid() {
    standing.is_as_forecast(journey.course.progress, forecast.drafted, preview.outline.number)
  } by {
    standing.a_draft_counts_as_its_edition(
      forecast.drafted, planned, journey.course.progress, editions, work,
    )
  }

  proof_only(
    if db.is_valid() {
      standing.is_as_forecast(journey.course.progress, forecast.drafted, preview.outline.number)
    }
  )
}

// The path that an author is shown for a learner under her draft is the one that they then get,
// if she has room to publish it.
pub fn the_previewed_path_comes_true(
  edit db: State,
  author: User,
  learner: User,
  course_id: Text,
  previewed_at: Now,
  published_at: Now,
  note: Summary,
) -> ProofOnly<Bool> {
  proved require db.is_valid()
  claim succeeds and result

  compared = cohort.comparison(author, db, previewed_at, course_id, learner.id) catch _ {
    return proof_only(true)
  }

  drafted = compared.drafted else return proof_only(true)
  outline = drafting.outline_of(db, author, course_id)
  if publishing.size_refusal(db, author, outline) is not none { return proof_only(true) }
  planned = cohort.editions_if_published(db, outline, previewed_at)
  work = access.work(db, author, course_id, learner.id)
  planned_steps = credit.path(planned, work)
  prove drafted.steps == planned_steps

  publishing.publish(author, edit db, published_at, Seen.of(outline), note)
  published = db.editions_of(course_id)
  journey = learning.journey(learner, db, course_id) catch _ {
    return proof_only(not db.is_valid())
  }

  own_work = access.work(db, learner, course_id, learner.id)
  prove identical(work, own_work)
  steps = credit.path(published, work)
  prove journey.steps == steps
  prove if db.is_valid() { steps == planned_steps } by {
    prove coverage.change_alike(published, planned)
    credit.paths_come_alike(published, planned, work)
  }

  proof_only(if db.is_valid() { journey.steps == drafted.steps })
}
