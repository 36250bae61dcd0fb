// What the server saves. Rows are held in memory, and each change is synced to a log on disk before
// the reply is sent. rules.stet says how they may change, and validity.stet what's always true.
part rules, validity

import server/members
import server/private_rows { Private }
import server/saved_state
import server/store
import ../share/syllabus { CourseDetails, Edition, Lesson, SkillChange }
import ./credit { Work }
import ./quota { Limits }
import ./roles { Role }

// A form shows the message that follows each `where`.
pub type UserName = Text
  where not it.is_blank() and it.char_count() <= 100, "Enter a name of up to 100 characters."

pub data Course { id: Text, author_id: Text, details: CourseDetails }

// The lessons of a course's next edition, and the changes that lead to their skills.
pub data Draft { lessons: List<Lesson>, changes: List<SkillChange> = [] }

pub data Enrollment { enrolled_at: Moment }

pub type State {
  // By user id. Authors and learners see these, and never each other's email addresses.
  pub names: store.Table<Text, UserName> = store.Table(),

  // Who was the last to invite each user, by their ids. A row stays once they've accepted.
  pub inviters: store.Table<Text, Text, store.InMemory, InviterIndexes> = store.Table(),
  pub courses: store.Table<Text, Course, store.InMemory, CourseIndexes> = store.Table(),  // by id

  // By course. There's no row until the author changes something.
  pub drafts: store.Table<Text, Private<Draft>> = store.Table(),

  // By course and number.
  pub editions: store.Table<(Text, Int), Edition, store.InMemory, EditionIndexes> = store.Table(),

  // By course and learner.
  pub enrollments: store.Table<(Text, Text), Enrollment, store.InMemory, EnrollmentIndexes> =
    store.Table(),

  // By course, learner, edition and lesson.
  pub work: store.Table<(Text, Text, Int, Text), Private<Work>> = store.Table(),

  // Each start copies these from the settings, since a rule can only read the State.
  pub limits: Limits = Limits {},

  // The total size of each author's courses, which quota.stet works out from the rows above.
  pub sizes: store.Table<Text, Int, store.Unsaved> = store.Table(),
}

pub State is store.Tables

pub data InviterIndexes { inviter_id: store.Index<Text> }

pub InviterIndexes is store.Indexes<Text, Text> {
  fn add_keys(edit self, _id: Text, inviter_id: Text) { @inviter_id.add(inviter_id) }
}

pub data CourseIndexes { author_id: store.Index<Text> }

pub CourseIndexes is store.Indexes<Text, Course> {
  fn add_keys(edit self, _id: Text, course: Course) { @author_id.add(course.author_id) }
}

// This has each published course once.
pub data EditionIndexes { course_id: store.Index<Text> }

pub EditionIndexes is store.Indexes<(Text, Int), Edition> {
  fn add_keys(edit self, key: (Text, Int), _edition: Edition) {
    if key is (course_id, 1) { @course_id.add(course_id) }
  }
}

pub data EnrollmentIndexes { learner_id: store.Index<Text> }

pub EnrollmentIndexes is store.Indexes<(Text, Text), Enrollment> {
  fn add_keys(edit self, key: (Text, Text), _enrollment: Enrollment) { @learner_id.add(key.1) }
}

// Gives the oldest first.
pub fn State.editions_of(self, course_id: Str) -> List<Edition> {
  claim result.size == @current_number(course_id)

  // If an old edition were left out, its graduates would lose their standing.
  claim every number: Int {
    if @editions.row((course_id, number)) is some(edition) { result.has(edition) }
  }

  claim every edition in result {
    any number: Int { identical(@editions.row((course_id, number)), some(edition)) }
  }

  claim if @has_valid_editions() {
    every i, edition in result { identical(@editions.row((course_id, i + 1)), some(edition)) }
  }

  claim if @has_valid_editions() { result.last() == @current_edition(course_id) }

  keys = @editions.keys_in(:under(course_id))
  prove every key in keys { key.0 == course_id }
  prove every number: Int {
    if @editions.row((course_id, number)) is not none { keys.has((course_id, number)) }
  }

  prove if @has_valid_editions() {
    every i in 0..keys.size { keys[i].1 == i + 1 }
  } by {
    counts_from_one(keys.map(key => key.1), keys.size)
  }

  keys.map(((_, number)) => @editions.get((course_id, number)) else panic("its key was listed"))
}

// This is 0 until the course is published.
pub fn State.current_number(self, course_id: Str) -> Int { @editions.count_under(course_id) }

pub fn State.current_edition(self, course_id: Str) -> Edition? {
  @editions.get((course_id, @current_number(course_id)))
}

pub fn State.current_lessons(self, course_id: Str) -> List<Lesson> {
  @current_edition(course_id)?.lessons else []
}

pub fn State.is_author(self, user_id: Str, course_id: Str) -> Bool {
  @courses.get(course_id) is some(course) and course.author_id == user_id
}

pub fn State.course_count(self, author_id: Str) -> Int {
  @courses.count_by(it => it.author_id, author_id)
}

pub spec fn State.is_published(self, course_id: Str) -> Bool {
  @courses.row(course_id) is not none and @current_edition(course_id) is not none
}

// These are the current edition's until the author changes something.
pub spec fn State.drafted_lessons(self, course_id: Str) -> [Lesson] {
  stored = @drafts.row(course_id) else return @current_edition(course_id)?.lessons else []
  stored.read(private_rows.read_as(stored.owner))?.lessons else []
}

pub spec fn State.drafted_changes(self, course_id: Str) -> [SkillChange] {
  stored = @drafts.row(course_id) else return []
  stored.read(private_rows.read_as(stored.owner))?.changes else []
}

pub spec fn State.has_draft_to_publish(self, course_id: Str) -> Bool {
  lessons = @drafted_lessons(course_id)
  not lessons.is_empty()
    and (lessons != @current_lessons(course_id) or not @drafted_changes(course_id).is_empty())
}

// Whether `work` has all that this learner has saved in this course, and nothing else.
pub spec fn State.is_work_of(self, course_id: Str, learner_id: Str, work: [Work]) -> Bool {
  (every finished in work {
    @saved_work((course_id, learner_id, finished.edition, finished.lesson_id)) == finished
  })
    and every number: Int {
      every lesson_id: Text {
        if @saved_work((course_id, learner_id, number, lesson_id)) is some(finished) {
          work.has(finished)
        }
      }
    }
}

pub spec fn State.saved_work(self, key: (Text, Text, Int, Text)) -> Work? {
  stored = try @work.row(key)
  stored.read(private_rows.read_as(key.1))
}

// What a change by this user has to leave in place: every published course, every edition, and all
// work but their own in a current edition. promises.stet proves that this keeps a finish.
pub spec fn State.keeps_past_of(self, before: State, user_id: Str) -> Bool {
  (every id: Text {
    if before.courses.row(id) is not none and before.editions.count_in(:under(id)) > 0 {
      @courses.row(id) is not none
    }
  })
    and @keeps_editions_of(before)
    and every key: (Text, Text, Int, Text) {
      (course_id, learner_id, number, _) = key
      identical(@work.row(key), before.work.row(key))
        or (learner_id == user_id and number == before.editions.count_in(:under(course_id)))
    }
}

pub spec fn State.keeps_editions_of(self, before: State) -> Bool {
  every key: (Text, Int) {
    if before.editions.row(key) is not none {
      identical(@editions.row(key), before.editions.row(key))
    }
  }
}

pub const database = saved_state.Database<State>.new()

// Users sign in with an email address that they've shown is theirs. Their session is in a cookie.
pub const store_options: saved_state.Options = saved_state.Options {
  members: members.Options {
    token_transport: :cookie,
    names: :confirmed_emails,
    // Admins can demote or disable each other, so that one who leaves can be removed.
    top_role: Role.admin.rank(),
  },
}
