// What the server saves, and the rules that it follows. Rows are held in memory, and each change is
// synced to a log on disk before the reply is sent.
part validity

import server/members
import server/private_rows { Private }
import server/saved_state
import server/store
import ../share/syllabus { CourseDetails, Edition, Lesson, SkillChange }
import ./credit { Work }
import ./quota { Limits }
import ./roles { Role }

// A form shows the message that follows each `where`.
pub type UserName = Text
  where not it.is_blank() and it.char_count() <= 100, "Enter a name of up to 100 characters."

pub data Course { id: Text, author_id: Text, details: CourseDetails }

// The lessons of a course's next edition, and the changes that lead to their skills.
pub data Draft { lessons: List<Lesson>, changes: List<SkillChange> = [] }

pub data Enrollment { enrolled_at: Moment }

pub type State {
  // By user id. Show these to others, and not email addresses.
  pub names: store.Table<Text, UserName> = store.Table(),

  // Who was the last to invite each user, by their ids. A row stays once they've accepted.
  pub inviters: store.Table<Text, Text, store.InMemory, InviterIndexes> = store.Table(),
  pub courses: store.Table<Text, Course, store.InMemory, CourseIndexes> = store.Table(),  // by id

  // By course. There's no row until the author changes something.
  pub drafts: store.Table<Text, Private<Draft>> = store.Table(),

  // By course and number.
  pub editions: store.Table<(Text, Int), Edition, store.InMemory, EditionIndexes> = store.Table(),

  // By course and learner.
  pub enrollments: store.Table<(Text, Text), Enrollment, store.InMemory, EnrollmentIndexes> =
    store.Table(),

  // By course, learner, edition and lesson.
  pub work: store.Table<(Text, Text, Int, Text), Private<Work>> = store.Table(),

  // Each start copies these from the settings, since a rule can only read the State.
  pub limits: Limits = Limits {},

  // The total size of each author's courses, which quota.stet works out from the rows above.
  pub sizes: store.Table<Text, Int, store.Unsaved> = store.Table(),
}

pub State is store.Tables

pub data InviterIndexes { inviter_id: store.Index<Text> }

pub InviterIndexes is store.Indexes<Text, Text> {
  fn add_keys(edit self, _id: Text, inviter_id: Text) { @inviter_id.add(inviter_id) }
}

pub data CourseIndexes { author_id: store.Index<Text> }

pub CourseIndexes is store.Indexes<Text, Course> {
  fn add_keys(edit self, _id: Text, course: Course) { @author_id.add(course.author_id) }
}

// This has each published course once.
pub data EditionIndexes { course_id: store.Index<Text> }

pub EditionIndexes is store.Indexes<(Text, Int), Edition> {
  fn add_keys(edit self, key: (Text, Int), _edition: Edition) {
    if key is (course_id, 1) { @course_id.add(course_id) }
  }
}

pub data EnrollmentIndexes { learner_id: store.Index<Text> }

pub EnrollmentIndexes is store.Indexes<(Text, Text), Enrollment> {
  fn add_keys(edit self, key: (Text, Text), _enrollment: Enrollment) { @learner_id.add(key.1) }
}

// Gives the oldest first.
pub fn State.editions_of(self, course_id: Str) -> List<Edition> {
  claim result.size == @current_number(course_id)

  // If an old edition were left out, its graduates would lose their standing.
  claim every number: Int {
    if @editions.row((course_id, number)) is some(edition) { result.has(edition) }
  }

  claim every edition in result {
    any number: Int { identical(@editions.row((course_id, number)), some(edition)) }
  }

  claim if @has_valid_editions() {
    every i, edition in result { identical(@editions.row((course_id, i + 1)), some(edition)) }
  }

  claim if @has_valid_editions() { result.last() == @current_edition(course_id) }

  keys = @editions.keys_in(:under(course_id))
  prove every key in keys { key.0 == course_id }
  prove every number: Int {
    if @editions.row((course_id, number)) is not none { keys.has((course_id, number)) }
  }

  prove if @has_valid_editions() {
    every i in 0..keys.size { keys[i].1 == i + 1 }
  } by {
    counts_from_one(keys.map(key => key.1), keys.size)
  }

  keys.map(((_, number)) => @editions.get((course_id, number)) else panic("its key was listed"))
}

// This is 0 until the course is published.
pub fn State.current_number(self, course_id: Str) -> Int { @editions.count_under(course_id) }

pub fn State.current_edition(self, course_id: Str) -> Edition? {
  @editions.get((course_id, @current_number(course_id)))
}

pub fn State.current_lessons(self, course_id: Str) -> List<Lesson> {
  @current_edition(course_id)?.lessons else []
}

pub fn State.is_author(self, user_id: Str, course_id: Str) -> Bool {
  @courses.get(course_id) is some(course) and course.author_id == user_id
}

pub fn State.course_count(self, author_id: Str) -> Int {
  @courses.count_by(it => it.author_id, author_id)
}

pub spec fn State.is_published(self, course_id: Str) -> Bool {
  @courses.row(course_id) is not none and @current_edition(course_id) is not none
}

// These are the current edition's until the author changes something.
pub spec fn State.drafted_lessons(self, course_id: Str) -> [Lesson] {
  stored = @drafts.row(course_id) else return @current_edition(course_id)?.lessons else []
  stored.read(private_rows.read_as(stored.owner))?.lessons else []
}

pub spec fn State.drafted_changes(self, course_id: Str) -> [SkillChange] {
  stored = @drafts.row(course_id) else return []
  stored.read(private_rows.read_as(stored.owner))?.changes else []
}

pub spec fn State.has_draft_to_publish(self, course_id: Str) -> Bool {
  lessons = @drafted_lessons(course_id)
  not lessons.is_empty()
    and (lessons != @current_lessons(course_id) or not @drafted_changes(course_id).is_empty())
}

// Whether `work` has all that this learner has saved in this course, and nothing else.
pub spec fn State.is_work_of(self, course_id: Str, learner_id: Str, work: [Work]) -> Bool {
  (every finished in work {
    @saved_work((course_id, learner_id, finished.edition, finished.lesson_id)) == finished
  })
    and every number: Int {
      every lesson_id: Text {
        if @saved_work((course_id, learner_id, number, lesson_id)) is some(finished) {
          work.has(finished)
        }
      }
    }
}

pub spec fn State.saved_work(self, key: (Text, Text, Int, Text)) -> Work? {
  stored = try @work.row(key)
  stored.read(private_rows.read_as(key.1))
}

// What a change by this user has to leave in place: every published course, every edition, and all
// work but their own in a current edition. promises.stet proves that this keeps a finish.
pub spec fn State.keeps_past_of(self, before: State, user_id: Str) -> Bool {
  (every id: Text {
    if before.courses.row(id) is not none and before.editions.count_in(:under(id)) > 0 {
      @courses.row(id) is not none
    }
  })
    and @keeps_editions_of(before)
    and every key: (Text, Text, Int, Text) {
      (course_id, learner_id, number, _) = key
      identical(@work.row(key), before.work.row(key))
        or (learner_id == user_id and number == before.editions.count_in(:under(course_id)))
    }
}

pub spec fn State.keeps_editions_of(self, before: State) -> Bool {
  every key: (Text, Int) {
    if before.editions.row(key) is not none {
      identical(@editions.row(key), before.editions.row(key))
    }
  }
}

pub const database = saved_state.Database<State>.new()

// Users sign in with an email address that they've shown is theirs. Their session is in a cookie.
pub const store_options: saved_state.Options = saved_state.Options {
  members: members.Options {
    token_transport: :cookie,
    names: :confirmed_emails,
    // So that an admin who leaves can be removed by another. Any admin can then demote or disable
    // the rest, so say that in your README.
    top_role: Role.admin.rank(),
  },
}

pub State is saved_state.Stored {
  keeps_members = true
  keeps_jobs = true
  staff_role = Role.staff.rank()  // The lowest rank for an export that takes `Staff`.

  fn add_to_change(before: State, edit after: State, edit tx: saved_state.Tx) {
    quota.count_change(before, edit after, tx.user_id)
  }

  // This runs after every change, whichever mutation, job or sign-up made it. If a rule is broken,
  // nothing is saved.
  fn rules(before: State, after: State, edit tx: saved_state.Tx) {
    // A new table won't compile until it's listed here. Give it a rule, or write `name: _`.
    State { names, inviters, courses, drafts, editions, enrollments, work, sizes, limits: _ } =
      after

    only_own_name = names.all_changes(before.names, (member_id, _, _) => member_id == tx.user_id)
    tx.guard_rule(
      "only staff can set someone else's name",
      only_own_name or tx.role >= Role.staff.rank(),
    )

    only_own_invitations = inviters.all_changes(before.inviters, (_, _, inviter_id) => {
      tx.role >= Role.staff.rank() and (inviter_id is none or inviter_id == tx.user_id)
    })

    tx.guard_rule("only staff can invite, and only in their own name", only_own_invitations)

    only_own_courses = courses.all_old_rows(
      before.courses,
      course => course.author_id == tx.user_id,
    ) and courses.all_new_values(before.courses, course => course.author_id, id => id == tx.user_id)
    kept_courses = tx.keeps_rule("only its author can change a course", only_own_courses)
    proved require kept_courses

    stays_published = courses.all_changes(before.courses, (id, _, course) => {
      course is not none or before.current_number(id) == 0
    })

    kept_published = tx.keeps_rule("a published course is never deleted", stays_published)
    proved require kept_published

    only_own_drafts = drafts.all_changes(before.drafts, (course_id, _, draft) => {
      before.is_author(tx.user_id, course_id) and (draft is none or draft?.owner == tx.user_id)
    })

    kept_drafts = tx.keeps_rule("only its author can draft a course", only_own_drafts)
    proved require kept_drafts

    // This is only guarded, since a proof doesn't know that a new id differs from earlier ones.
    drafts_have_own_ids = drafts.all_changes(before.drafts, (_, _, stored) => {
      row = stored else return true
      row.read(private_rows.read_as(tx.user_id)) is some(draft)
        and have_different_ids(draft.lessons)
    })

    tx.guard_rule("a draft's lessons have different ids", drafts_have_own_ids)

    only_next_edition = editions.all_changes(before.editions, ((course_id, number), _, edition) => {
      before.is_author(tx.user_id, course_id)
        and number == before.current_number(course_id) + 1
        and edition is some(added)
        and added.number == number
        and not added.lessons.is_empty()
    })

    kept_next = tx.keeps_rule("only its author can add a course's next edition", only_next_edition)
    proved require kept_next

    // A standing comes from editions and work, so the next two rules are what keep it safe.
    editions_are_fixed = editions.all_old_rows(before.editions, _ => false)
    kept_editions = tx.keeps_rule("a published edition is never changed", editions_are_fixed)
    proved require kept_editions

    only_own_work = work.all_changes(before.work, ((course_id, learner_id, number, _), _, _) => {
      learner_id == tx.user_id
        and number == before.current_number(course_id)
        and number == after.current_number(course_id)
    })

    kept_work = tx.keeps_rule(
      "only a learner can change their work, and only in the current edition",
      only_own_work,
    )
    proved require kept_work

    work_is_real = work.all_changes(before.work, ((course_id, _, _, lesson_id), _, stored) => {
      row = stored else return true
      row.read(private_rows.read_as(tx.user_id)) is some(finished)
        and finished.lesson_id == lesson_id
        and after.current_edition(course_id) is some(edition)
        and is_taught_in(edition, finished)
    })

    kept_real = tx.keeps_rule("work has just the title and the skills of its lesson", work_is_real)
    proved require kept_real

    only_own_place = enrollments.all_changes(before.enrollments, ((_, learner_id), _, _) => {
      learner_id == tx.user_id
    })

    kept_places = tx.keeps_rule("only a learner can enroll themselves, or leave", only_own_place)
    proved require kept_places

    only_if_published = enrollments.all_changes(before.enrollments, ((course_id, _), _, place) => {
      place is none or before.current_number(course_id) > 0
    })

    kept_closed = tx.keeps_rule("nobody enrolls in an unpublished course", only_if_published)
    proved require kept_closed

    within_count = courses.all_new_values(
      before.courses,
      course => course.author_id,
      id => after.course_count(id) <= before.limits.courses,
    )

    kept_count = tx.keeps_rule("no account starts more courses than its limit", within_count)
    proved require kept_count

    // Discarding a draft brings back the current edition's lessons, which may be larger.
    only_discards = drafts.all_changes(before.drafts, (_, _, draft) => draft is none)
      and editions.all_changes(before.editions, (_, _, _) => false)
    within_size = sizes.all_changes(before.sizes, (_, was, size) => {
      (size else 0) <= max(was else 0, before.limits.size)
    })

    tx.guard_rule("no account grows past its size limit", within_size or only_discards)

    if not tx.skips_proof {
      proved require after.keeps_past_of(before, tx.user_id)
    }
  }

  // These are true of every row, so a start tests them too, if another build saved the rows.
  fn invariants(before: State, after: State, edit checks: saved_state.Checks) {
    courses_fit = after.changed_courses_fit(before)
    checks.guard_rule("a course is saved under its id", courses_fit)

    editions_fit = after.changed_editions_fit(before)
    checks.guard_rule("an edition is new, in order, and repeats no lesson id", editions_fit)

    work_fits = after.changed_work_fits(before)
    checks.guard_rule("work matches its key and its lesson", work_fits)

    // These steps have the proof use the claims of those tests, whatever the mutation did.
    prove if checks.have_passed() { courses_fit and editions_fit and work_fits }
    prove if checks.have_passed() { after.editions.has_same_origin(before.editions) }
    prove if checks.have_passed() and before.has_valid_editions() {
      after.has_valid_editions() and after.keeps_editions_of(before)
    }

    proved require if before.is_valid() and checks.have_passed() { after.is_valid() }
  }
}

fn is_taught_in(edition: Edition, work: Work) -> Bool {
  work.edition == edition.number and edition.lessons.any(lesson => {
    lesson.id == work.lesson_id and lesson.title == work.title and lesson.skills == work.skills
  })
}
