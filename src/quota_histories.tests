// Drawn histories of two accounts that write courses under small limits. Before and after each
// event, a plain model adds up what the author's own screens show.
import calls { CallError, Seen }
import server/scenarios { TestClient, kill, start, wait }
import ../share/syllabus { CourseDetails, Lesson, Skill, SkillChange, Skills }
import ./cohort
import ./courses
import ./drafting { LessonDetails, Outline, Split, Workbench }
import ./helpers/accounts { joined }
import ./helpers/authors { Author, publish_draft, start_course }
import ./main { play }
import ./publishing

with scenarios

// ## The model

fn written_size(lessons: [Lesson]) -> Int {
  lessons.sum(lesson => 200 + "{lesson.title}{lesson.notes}{lesson.skills.join("")}".char_count())
}

fn changes_size(changes: [SkillChange]) -> Int {
  changes.sum(change => 200 + (change.from + change.to).join("").char_count())
}

fn courses_of(client: TestClient) -> List<Author> {
  client.send(Server.courses.mine()).map(course => Author { client, course_id: course.id })
}

fn shown_size(client: TestClient) -> Int {
  var total = 0
  for course in courses_of(client) {
    outline = course.outline()
    total += written_size(outline.lessons) + changes_size(outline.changes)
    for number in 1..outline.number {
      editions = client.send(Server.publishing.history(course.course_id, number)).editions
      edition = editions[editions.size - 1]
      total += 600 + written_size(edition.lessons) + changes_size(edition.changes)
    }
  }

  total
}

// ## The events

table Plan | courses: Int | size: Int {
  tiny     | 1            | 1_000
  small    | 2            | 2_000
  roomy    | 3            | 4_000
}

// A u8 is the length of the notes. A revision is to the draft's first lesson, where it needs one,
// and what's brought back is the current edition's first.
type Action =
  | add(u8)
  | write_notes(u8)
  | remove
  | split
  | merge
  | move
  | discard
  | publish
  | delete
  | rename_skill
  | split_skill
  | combine_skills
  | bring_back

// `by_bo` is for the second account, and `course` picks one of its courses.
type Event =
  | start_course(by_bo: Bool)
  | act(by_bo: Bool, course: u8, action: Action)
  | restart(Plan)

type Events = List<Event> where it.size <= 16

// Each event comes a minute after the last, so this name is new.
fn new_name(letter: Str) -> Skill { Skill("{letter}{(Clock.now().ms() / 1m.ms()) % 1_000}") }

// This has a size of 206 and its notes, unless its skills may have been replaced.
fn sample_lesson(note_length: Int, bench: Workbench) -> LessonDetails {
  skills = [Skill("A"), "é"].map(name => {
    is_free = bench.outline.number == 1 or bench.published_skills.has(name)
    if is_free { name } else { new_name(name) }
  })

  LessonDetails { title: "Café", minutes: 600, skills, notes: "🎓".repeat(note_length) }
}

// A change is to the first skills of the draft's first lesson.
fn change_for(action: Action, outline: Outline) -> SkillChange? {
  skills = (try outline.lessons.first()).skills
  match action {
    :rename_skill => SkillChange { from: skills[..1], to: [new_name("🎓")] }
    :split_skill => SkillChange { from: skills[..1], to: [new_name("🎓"), new_name("ü")] }
    :combine_skills if skills.size > 1 => SkillChange { from: skills[..2], to: [new_name("🎓")] }
    else => none
  }
}

fn growth_from_change(change: SkillChange, bench: Workbench) -> Int? {
  shares = bench.outline.lessons.map(lesson => change.from.count(it => lesson.skills.has(it)))
  if shares.any(share => 0 < share < change.from.size) { return none }
  for_each_lesson = change.to.join("").char_count() - change.from.join("").char_count()
  is_kept = change.from.any(skill => {
    bench.published_skills.has(skill) or bench.outline.changes.any(it => it.to.has(skill))
  })

  shares.count(share => share > 0) * for_each_lesson
    + if is_kept { changes_size([copy change]) } else { 0 }
}

fn growth_from_return(lesson: Lesson, changes: [SkillChange]) -> Int? {
  var names: List<Skill> = copy lesson.skills
  for change in changes {
    rest = names.filter(name => not change.from.has(name))
    if rest.size == names.size { continue }
    if rest.size + change.from.size > names.size { return none }
    names = rest + change.to
  }

  written_size([Lesson { ..lesson, skills: try Skills.of(names) }])
}

// Returns how much the action would add, or none if it can't be done whatever the limits are.
fn growth_from(action: Action, course: Author) -> Int? {
  bench = course.client.send(Server.drafting.workbench(course.course_id))
  (lessons, current) = (bench.outline.lessons, bench.current_lessons)
  changes = bench.outline.changes
  if change_for(action, bench.outline) is some(change) { return growth_from_change(change, bench) }
  match (action, lessons) {
    (:add(length), _) => 204 + Int(length) + sample_lesson(0, bench).skills.join("").char_count()
    (:bring_back, _) => growth_from_return(try current.first(), changes)
    (:discard, _) => written_size(current) - written_size(lessons) - changes_size(changes)
    (:delete, _) if current.is_empty() => -written_size(lessons)
    (:publish, [_, ..]) if lessons != current or not changes.is_empty() =>
      600 + written_size(lessons)
    (:write_notes(length), [first, ..]) => Int(length) - first.notes.char_count()
    (:remove, [_, ..]) => -written_size(lessons[..1])
    (:move, [_, ..]) => 0
    (:split, [first, ..]) if first.skills.size > 1 and first.minutes > 1 => 204
    (:merge, [first, second, ..]) => {
      blank_line = if first.notes.is_empty() or second.notes.is_empty() { 0 } else { 2 }
      blank_line
        - 204
        - second.skills.filter(skill => first.skills.has(skill)).join("").char_count()
    }
    else => none
  }
}

fn carry_out(action: Action, course: Author) {
  (client, id) = (course.client, course.course_id)
  bench = client.send(Server.drafting.workbench(id))
  (outline, lessons) = (bench.outline, bench.outline.lessons)
  match action {
    :add(length) => client.send(Server.drafting.add_lesson(id, sample_lesson(length, bench)))
    :write_notes(length) => course.update(Lesson { ..lessons[0], notes: "é".repeat(length) })
    :remove => client.send(Server.drafting.remove_lesson(id, Seen.of(lessons[0])))
    :split => {
      plan = Split {
        first_title: "Café",
        second_title: "Thés",
        skills: lessons[0].skills[..1],
        minutes: 1,
      }

      client.send(Server.drafting.split_lesson(id, Seen.of(lessons[0]), plan))
    }
    :merge => {
      pair = Seen.of((lessons[0], lessons[1]))
      client.send(Server.drafting.merge_lessons(id, pair, "Café"))
    }
    :move => client.send(Server.drafting.move_lesson(id, lessons[0].id, none))
    :bring_back => {
      first_id = bench.current_lessons[0].id
      _ = client.send(Server.drafting.bring_back_lesson(id, outline.number - 1, first_id))
    }
    :discard => course.discard()
    :publish => publish_draft(course)
    :delete => client.send(Server.courses.delete(Seen.of(outline)))
    :rename_skill | :split_skill | :combine_skills => {
      SkillChange { from, to } = change_for(action, outline) else panic("it has a growth")
      if to.size > 1 { return course.split_skill(from[0], to) }
      if from.size > 1 { course.combine(from, to[0]) } else { course.rename(from[0], to[0]) }
    }
  }
}

fn expect_action(action: Action, course: Author, plan: Plan) {
  growth = growth_from(action, course) else return
  used = shown_size(course.client)
  fits = growth <= 0 or used + growth <= plan.size or action is :discard
  figures = "{plan.size.with_commas()}. You've used {used.with_commas()},"
  if action is :publish {
    expect course.client.post_call(Server.cohort.preview(course.course_id)).contains(figures)
      != fits
  }

  if fits {
    carry_out(action, course)
  } else {
    expect carry_out(action, course) fails CallError(refusal) and refusal.message.contains(figures)
  }

  expect shown_size(course.client) == if fits { used + growth } else { used }
}

fn expect_new_course(client: TestClient, plan: Plan) {
  count = courses_of(client).size
  reply = client.post_call(Server.courses.create(CourseDetails { title: "Tea", summary: "" }))
  expect reply.status() == if count < plan.courses { 200 } else { 400 }
  expect courses_of(client).size == if count < plan.courses { count + 1 } else { count }
}

fn restart_with(plan: Plan) {
  kill()
  start(["MAX_COURSES={plan.courses}", "MAX_ACCOUNT_SIZE={plan.size}"])
}

fn play_history(events: [Event]) {
  play(() => {
    var plan = Plan.small
    restart_with(plan)
    (ann, bo) = (joined("ann"), joined("bo"))

    // Each account begins near the limit, with a lesson that's published and another that's
    // drafted.
    for client in [copy ann, copy bo] {
      expect_new_course(client, plan)
      for action in [Action.add(100), :publish, :add(255)] {
        expect_action(action, courses_of(client)[0], plan)
      }
    }

    for event in events {
      wait(1m)
      match event {
        :start_course(by_bo) => expect_new_course(if by_bo { bo } else { ann }, plan)
        :act(by_bo, choice, action) => {
          own = courses_of(if by_bo { bo } else { ann })
          expect_action(action, own[choice % own.size], plan)
        }
        :restart(next) => {
          plan = next
          restart_with(plan)
        }
      }
    }
  })
}

test "in any history, a change is refused just when it would grow an account past a limit" (
  events: Events,
) {
  set_time_limit(5m)
  play_history(events)
}

test "a discard may take an account over its limit, and a delete gives room back" {
  newest = [Action.add(255), :add(255), :split, :add(0), :publish]
  oldest = [Action.remove, :remove, :discard, :add(0), :move]
  play_history(
    [Event.restart(:roomy), :act(false, 0, :publish), :start_course(false)]
      + oldest[..2].map(action => Event.act(false, 1, action))
      + newest.map(action => Event.act(false, 0, action))
      + oldest[2..].map(action => Event.act(false, 1, action))
      + [:act(false, 0, :merge), :act(false, 0, :delete), :act(false, 0, :add(0))]
  )
}

test "changes to skills count in the draft and in their edition, until they're discarded" {
  actions = [Action.split_skill, :combine_skills, :publish, :rename_skill, :discard, :rename_skill]
  play_history(
    [Event.restart(:roomy)]
      + actions.map(action => Event.act(false, 0, action))
      + [:restart(:roomy), :act(false, 0, :split_skill), :act(false, 0, :publish)]
  )
}

test "a lesson that comes back counts with the names that it has now" {
  actions = [Action.split_skill, :bring_back, :publish, :rename_skill, :bring_back, :bring_back]
  play_history([Event.restart(:roomy)] + actions.map(action => Event.act(false, 0, action)))
}
