// The rules that every change to the saved rows has to keep.
part of state

pub State is saved_state.Stored {
  keeps_members = true
  keeps_jobs = true
  staff_role = Role.staff.rank()  // The lowest rank for an export that takes `Staff`.

  fn add_to_change(before: State, edit after: State, edit tx: saved_state.Tx) {
    quota.count_change(before, edit after, tx.user_id)
  }

  // This runs after every change, whichever mutation, job or sign-up made it. If a rule is broken,
  // nothing is saved.
  fn rules(before: State, after: State, edit tx: saved_state.Tx) {
    // A new table won't compile until it's listed here, so that its rules aren't forgotten.
    State {
      names: _,
      inviters: _,
      courses: _,
      drafts: _,
      editions: _,
      enrollments: _,
      work: _,
      sizes: _,
      limits: _,
    } = after

    check_guarded_rules(before, after, edit tx)

    // Each of the rest is proved too, so no request can break it. Only a `proved require` that's in
    // this very function is proved of every request, so these can't go in a helper.
    is_staff = tx.role >= Role.staff.rank()
    own_name = is_staff or changes_own_name(before, after, tx.user_id)
    kept_names = tx.keeps_rule("only staff can set someone else's name", own_name)
    proved require kept_names

    as_self = invites_as_self(before, after, tx.user_id, is_staff)
    kept_inviters = tx.keeps_rule("only staff can invite, and only in their own name", as_self)
    proved require kept_inviters

    own_courses = changes_own_courses(before, after, tx.user_id)
    kept_courses = tx.keeps_rule("only its author can change a course", own_courses)
    proved require kept_courses

    published = keeps_published(before, after)
    kept_published = tx.keeps_rule("a published course is never deleted", published)
    proved require kept_published

    own_drafts = changes_own_drafts(before, after, tx.user_id)
    kept_drafts = tx.keeps_rule("only its author can draft a course", own_drafts)
    proved require kept_drafts

    next_edition = adds_next_edition(before, after, tx.user_id)
    kept_next = tx.keeps_rule("only its author can add a course's next edition", next_edition)
    proved require kept_next

    editions = keeps_editions(before, after)
    kept_editions = tx.keeps_rule("a published edition is never changed", editions)
    proved require kept_editions

    own_work = changes_own_work(before, after, tx.user_id)
    kept_work = tx.keeps_rule(
      "only a learner can change their work, and only in the current edition",
      own_work,
    )
    proved require kept_work

    real_work = adds_real_work(before, after, tx.user_id)
    kept_real = tx.keeps_rule("work has just the title and the skills of its lesson", real_work)
    proved require kept_real

    own_place = changes_own_enrollments(before, after, tx.user_id)
    kept_place = tx.keeps_rule("only a learner can enroll themselves, or leave", own_place)
    proved require kept_place

    open_courses = enrolls_in_published(before, after)
    kept_open = tx.keeps_rule("nobody enrolls in an unpublished course", open_courses)
    proved require kept_open

    course_limit = keeps_course_limit(before, after)
    kept_limit = tx.keeps_rule("no account starts more courses than its limit", course_limit)
    proved require kept_limit

    // A standing comes from editions and work, so this is what keeps it safe.
    if not tx.skips_proof {
      proved require after.keeps_past_of(before, tx.user_id)
    }
  }

  // These are true of every row, so a start tests them too, if another build saved the rows.
  fn invariants(before: State, after: State, edit checks: saved_state.Checks) {
    check_rows(before, after, edit checks)
    proved require if before.is_valid() and checks.have_passed() { after.is_valid() }
  }
}

// These are tested on every change, as the rest are, but aren't proved.
fn check_guarded_rules(before: State, after: State, edit tx: saved_state.Tx) {
  // A proof doesn't know that a new id differs from earlier ones.
  tx.guard_rule(
    "a draft's lessons have different ids",
    drafts_repeat_no_id(before, after, tx.user_id),
  )

  // Nothing is claimed of how quota.count_change keeps the totals, and a proof would need that.
  tx.guard_rule(
    "no account grows past its size limit",
    keeps_size_limit(before, after) or only_discards(before, after),
  )
}

// ## Accounts

fn changes_own_name(before: State, after: State, user_id: Str) -> Bool {
  after.names.all_changes(before.names, (id, _, _) => id == user_id)
}

fn invites_as_self(before: State, after: State, user_id: Str, is_staff: Bool) -> Bool {
  after.inviters.all_changes(before.inviters, (_, _, inviter_id) => {
    is_staff and (inviter_id is none or inviter_id == user_id)
  })
}

// ## Courses

fn changes_own_courses(before: State, after: State, user_id: Str) -> Bool {
  after.courses.all_old_rows(before.courses, course => course.author_id == user_id)
    and after.courses.all_new_values(
      before.courses,
      course => course.author_id,
      id => id == user_id,
    )
}

fn keeps_published(before: State, after: State) -> Bool {
  after.courses.all_changes(before.courses, (id, _, course) => {
    course is not none or before.current_number(id) == 0
  })
}

fn changes_own_drafts(before: State, after: State, user_id: Str) -> Bool {
  after.drafts.all_changes(before.drafts, (course_id, _, draft) => {
    before.is_author(user_id, course_id) and (draft is none or draft?.owner == user_id)
  })
}

fn drafts_repeat_no_id(before: State, after: State, user_id: Str) -> Bool {
  after.drafts.all_changes(before.drafts, (_, _, stored) => {
    row = stored else return true
    row.read(private_rows.read_as(user_id)) is some(draft) and have_different_ids(draft.lessons)
  })
}

fn adds_next_edition(before: State, after: State, user_id: Str) -> Bool {
  after.editions.all_changes(before.editions, ((course_id, number), _, edition) => {
    before.is_author(user_id, course_id)
      and number == before.current_number(course_id) + 1
      and edition is some(added)
      and added.number == number
      and not added.lessons.is_empty()
  })
}

fn keeps_editions(before: State, after: State) -> Bool {
  after.editions.all_old_rows(before.editions, _ => false)
}

// ## Learners and their work

fn changes_own_work(before: State, after: State, user_id: Str) -> Bool {
  after.work.all_changes(before.work, ((course_id, learner_id, number, _), _, _) => {
    learner_id == user_id
      and number == before.current_number(course_id)
      and number == after.current_number(course_id)
  })
}

fn adds_real_work(before: State, after: State, user_id: Str) -> Bool {
  after.work.all_changes(before.work, ((course_id, _, _, lesson_id), _, stored) => {
    row = stored else return true
    row.read(private_rows.read_as(user_id)) is some(finished)
      and finished.lesson_id == lesson_id
      and after.current_edition(course_id) is some(edition)
      and is_taught_in(edition, finished)
  })
}

fn is_taught_in(edition: Edition, work: Work) -> Bool {
  work.edition == edition.number and edition.lessons.any(lesson => {
    lesson.id == work.lesson_id and lesson.title == work.title and lesson.skills == work.skills
  })
}

fn changes_own_enrollments(before: State, after: State, user_id: Str) -> Bool {
  after.enrollments.all_changes(
    before.enrollments,
    ((_, learner_id), _, _) => learner_id == user_id,
  )
}

fn enrolls_in_published(before: State, after: State) -> Bool {
  after.enrollments.all_changes(before.enrollments, ((course_id, _), _, place) => {
    place is none or before.current_number(course_id) > 0
  })
}

// ## Limits

fn keeps_course_limit(before: State, after: State) -> Bool {
  after.courses.all_new_values(
    before.courses,
    course => course.author_id,
    id => after.course_count(id) <= before.limits.courses,
  )
}

fn keeps_size_limit(before: State, after: State) -> Bool {
  after.sizes.all_changes(before.sizes, (_, was, size) => {
    (size else 0) <= max(was else 0, before.limits.size)
  })
}

// Discarding a draft brings back the current edition's lessons, which may be larger.
fn only_discards(before: State, after: State) -> Bool {
  after.drafts.all_changes(before.drafts, (_, _, draft) => draft is none)
    and after.editions.all_changes(before.editions, (_, _, _) => false)
}
