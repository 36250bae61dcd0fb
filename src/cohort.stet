// What an author sees of her learners, under the current edition and under her draft.
import server/backend { Now, User }
import ../share/syllabus { Edition, Lesson }
import ./access
import ./account
import ./credit { Step, Work, is_path }
import ./drafting { Outline }
import ./publishing
import ./quota
import ./standing { Progress, is_progress }
import ./state { State }

pub data EnrolledLearner { key id: Text, name: Text, progress: Progress, last_active: Moment? }

pub data Forecast { key id: Text, name: Text, current: Progress, drafted: Progress }

// An `obstacle` means that there's nothing to publish, and there are then no forecasts. With a
// `size_refusal` there are, but the author has no room for the edition.
pub data Preview {
  outline: Outline,
  current_lessons: List<Lesson>,
  obstacle: Text?,
  size_refusal: Text?,
  forecasts: List<Forecast>,
}

pub data EditionPath { edition: Int, progress: Progress, steps: List<Step> }

// `drafted` is none if there's nothing to publish.
pub data Comparison { current: EditionPath, drafted: EditionPath? }

// There's one for each learner, from their own work.
pub spec fn are_forecasts(
  forecasts: [Forecast],
  db: State,
  user: User,
  outline: Outline,
  now: Moment,
) -> Bool {
  access.learner_ids(db, user, outline.course_id) returns ids
    and db.editions_of(outline.course_id) returns _
    and editions_if_published(db, outline, now) returns _
    and forecasts.size == ids.size
    and every i, forecast in forecasts {
      forecast.id == ids[i]
        and access.work(db, user, outline.course_id, forecast.id) returns work
        and is_progress(forecast.current, db.editions_of(outline.course_id), work)
        and is_progress(forecast.drafted, editions_if_published(db, outline, now), work)
    }
}

pub spec fn is_path_in_last(shown: EditionPath, editions: [Edition], work: [Work]) -> Bool {
  editions.last() is some(last)
    and shown.edition == last.number
    and is_progress(shown.progress, editions, work)
    and is_path(shown.steps, editions, work)
}

// Lists the course's learners. Elsewhere a member is an account, but this name is the call's
// address.
export query members(user: User, db: State, course_id: Text) -> List<EnrolledLearner> {
  claim succeeds == (db.courses.row(course_id)?.author_id == user.id)
  claim if succeeds {
    result.map(learner => learner.id) == access.learner_ids(db, user, course_id)
  }

  claim if succeeds {
    every learner in result {
      is_progress(
        learner.progress,
        db.editions_of(course_id),
        access.work(db, user, course_id, learner.id),
      )
    }
  }

  editions = db.editions_of(course_id)
  access.learner_ids(db, user, course_id).map(id => {
    work = access.work(db, user, course_id, id)
    EnrolledLearner {
      id,
      name: account.name_of(db, id),
      progress: standing.progress(editions, work),
      last_active: work.map(finished => finished.done_at).max(),
    }
  })
}

export query preview(user: User, db: State, now: Now, course_id: Text) -> Preview {
  claim succeeds == (db.courses.row(course_id)?.author_id == user.id)
  claim if succeeds { result.outline == drafting.outline_of(db, user, course_id) }
  claim if succeeds {
    (result.obstacle is none) == db.has_draft_to_publish(course_id)
  }

  claim if succeeds {
    (result.size_refusal is none)
      == quota.has_room(db, user, quota.edition_size(result.outline.lessons))
  }

  claim if succeeds and result.obstacle is none {
    are_forecasts(result.forecasts, db, user, result.outline, now)
  }

  outline = drafting.outline_of(db, user, course_id)
  obstacle = publishing.obstacle(db, outline)
  forecasts = if obstacle is none { forecasts_for(db, user, outline, now) } else { [] }
  size_refusal = publishing.size_refusal(db, user, outline)
  current_lessons = db.current_lessons(course_id)
  Preview { outline, current_lessons, obstacle, size_refusal, forecasts }
}

export query comparison(
  user: User,
  db: State,
  now: Now,
  course_id: Text,
  learner_id: Text,
) -> Comparison {
  claim if succeeds { db.courses.row(course_id)?.author_id == user.id }
  claim if succeeds {
    (result.drafted is not none) == db.has_draft_to_publish(course_id)
  }

  claim if succeeds {
    is_path_in_last(
      result.current,
      db.editions_of(course_id),
      access.work(db, user, course_id, learner_id),
    )
  }

  claim if succeeds and result.drafted is some(drafted) {
    is_path_in_last(
      drafted,
      editions_if_published(db, drafting.outline_of(db, user, course_id), now),
      access.work(db, user, course_id, learner_id),
    )
  }

  outline = drafting.outline_of(db, user, course_id)
  _ = access.published_course(db, course_id)
  work = access.work(db, user, course_id, learner_id)
  current = path_in_last(db.editions_of(course_id), work)
  if publishing.obstacle(db, outline) is not none { return Comparison { current, drafted: none } }
  Comparison { current, drafted: path_in_last(editions_if_published(db, outline, now), work) }
}

fn forecasts_for(db: State, user: User, outline: Outline, now: Moment) -> List<Forecast> {
  claim succeeds == (db.courses.row(outline.course_id)?.author_id == user.id)
  claim if succeeds { are_forecasts(result, db, user, outline, now) }

  (before, after) = (db.editions_of(outline.course_id), editions_if_published(db, outline, now))
  access.learner_ids(db, user, outline.course_id).map(id => {
    work = access.work(db, user, outline.course_id, id)
    Forecast {
      id,
      name: account.name_of(db, id),
      current: standing.progress(before, work),
      drafted: standing.progress(after, work),
    }
  })
}

// A preview treats the draft as one more edition, so it's worked out just as the real thing is.
pub fn editions_if_published(db: State, outline: Outline, now: Moment) -> List<Edition> {
  db.editions_of(outline.course_id) + [outline.as_edition("", now)]
}

fn path_in_last(editions: [Edition], work: [Work]) -> EditionPath {
  claim is_path_in_last(result, editions, work)

  last = editions.last() else panic("the course has been published")
  EditionPath {
    edition: last.number,
    progress: standing.progress(editions, work),
    steps: credit.path(editions, work),
  }
}
