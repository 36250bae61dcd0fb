// Drawn histories of one course, played on the real server and on a plain model. After each event,
// all that the learners and the author are shown has to agree with the model.
import calls { Edit, Seen }
import server/scenarios { kill, start, wait }
import ../share/syllabus { Lesson, Skill }
import ./cohort { Forecast }
import ./credit { FinishedLesson, Step }
import ./drafting { Outline, Split }
import ./helpers/authors { Author, details_of, publish_draft, start_course }
import ./helpers/learners { Learner, enrolled }
import ./learning
import ./main { play }
import ./publishing
import ./standing { Progress }

with scenarios

// ## The model
// It works the other way from the server, by noting each finish as it happens, and by tracing each
// skill back to what it was made from.

data Tick { edition: Int, lesson: Lesson, hour: Int }
data Noted { edition: Int, hour: Int }
data Release { number: Int, lessons: List<Lesson>, hour: Int, lineage: Lineage }

// The model knows a skill by the first name that it had, however often it's renamed.
data Lineage {
  first_names: Map<Skill, Skill> = Map(),  // for each name that a rename gave
  parents: Map<Skill, List<Skill>> = Map(),  // for each skill that a split or a combine made
  with_past: Set<Skill> = Set(),  // the names that were published, or come from one that was
  replaced: Set<Skill> = Set(),
  changes: List<(List<Skill>, List<Skill>)> = [],  // since the last edition
}

fn Lineage.identify(self, name: Skill) -> Skill { @first_names.get(name) else name }

// Gives the position of each tick that earned the skill or a part, with the name that it had there.
fn Lineage.earners(self, skill: Skill, ticks: [Tick]) -> List<(Int, Skill)> {
  by_part = (@parents.get(skill) else []).map(part => @earners(part, ticks))
  if not by_part.is_empty() and by_part.all(found => not found.is_empty()) {
    return Set.of(by_part.flat_map(found => found)).into_list().sorted()
  }

  for i, tick in ticks {
    for name in tick.lesson.skills {
      if @identify(name) == skill { return [(i, name)] }
    }
  }

  []
}

type Share = nothing | part | all

// How much of a skill is in a lesson that teaches the skills in `taught`.
fn Lineage.share(self, skill: Skill, taught: [Skill]) -> Share {
  if taught.has(skill) { return :all }
  shares = (@parents.get(skill) else []).map(part => @share(part, taught))
  if shares.all(it => it is :nothing) { return :nothing }
  if shares.all(it => it is :all) { :all } else { :part }
}

fn Lineage.allows(self, from: [Skill], to: [Skill], lessons: [Lesson]) -> Bool {
  is_rename = from.size == 1 and to.size == 1
  is_used = to.any(name => {
    @with_past.has(name) or @replaced.has(name) or lessons.any(lesson => lesson.skills.has(name))
  })

  goes_back = is_rename and from != to and @identify(from[0]) == @identify(to[0])
  fits = lessons.all(lesson => [0, from.size].has(lesson.skills.count(name => from.has(name))))
  fits and Set.of(to).size == to.size and (goes_back or not is_used)
}

fn Lineage.change(edit self, from: [Skill], to: [Skill]) {
  if not from.any(name => @with_past.has(name)) { return }
  sources = from.map(name => @identify(name))
  for name in to {
    if from.size == 1 and to.size == 1 {
      @first_names[name] = sources[0]
    } else {
      @parents[name] = sources
    }
  }

  @with_past.extend(to)
  @replaced = Set.of(@replaced.keys() + from).filter(name => not to.has(name))
  @changes.push((from, to))
}

fn Lineage.publish(edit self, lessons: [Lesson]) {
  for lesson in lessons { @with_past.extend(lesson.skills) }
  @changes.clear()
}

// `ticks` has the oldest first.
data Transcript { is_enrolled: Bool = true, ticks: List<Tick> = [], finish: Noted? = none }

fn Release.earners(self, name: Skill, ticks: [Tick]) -> List<(Int, Skill)> {
  @lineage.earners(@lineage.identify(name), ticks)
}

fn Release.covers(self, ticks: [Tick], lesson: Lesson) -> Bool {
  lesson.skills.all(skill => not @earners(skill, ticks).is_empty())
}

fn Transcript.note_finish(edit self, current: Release) {
  if @finish is not none { return }
  for i, tick in @ticks {
    if current.lessons.all(lesson => current.covers(@ticks[..i + 1], lesson)) {
      @finish = Noted { edition: current.number, hour: max(tick.hour, current.hour) }
      return
    }
  }
}

fn Transcript.find_tick(self, current: Release, lesson: Lesson) -> Int? {
  @ticks.find_where(tick => tick.edition == current.number and tick.lesson == lesson)
}

fn Transcript.set_done(edit self, current: Release, lesson: Lesson, is_done: Bool, hour: Int) {
  found = @find_tick(current, lesson)
  if is_done and found is none { @ticks.push(Tick { edition: current.number, lesson, hour }) }
  if not is_done and found is some(at) {
    _ = @ticks.remove(at)
    if @finish?.edition == current.number { @finish = none }
  }

  @note_finish(current)
}

fn Transcript.expect_progress(self, shown: Progress, current: Release) {
  left = current.lessons
    .filter(lesson => not current.covers(@ticks, lesson))
    .sum(lesson => lesson.minutes)
  expect shown.finish.map(it => Noted { edition: it.edition, hour: hour_of(it.at) }) == @finish
  expect shown.done.lessons == @ticks.count(tick => tick.edition == current.number)
  expect shown.to_do.minutes == left
  expect shown.minutes_left == if @finish is none { left } else { 0 }
}

fn Transcript.expect_path(self, steps: [Step], current: Release) {
  expect steps.map(step => step.lesson) == current.lessons
  for step in steps {
    expect (step.status is :done) == (@find_tick(current, step.lesson) is not none)
    expect (step.status is not :to_do) == current.covers(@ticks, step.lesson)
    for skill in step.lesson.skills {
      named = step.sources.filter(source => source.skills.has(skill)).flat_map(source => {
        FinishedLesson { edition, title, done_at } = source.lesson
        expect source.former_names != [skill]
        names: List<Skill> = if source.former_names.is_empty() {
          [skill]
        } else {
          source.former_names
        }

        names.map(name => (edition, title, hour_of(done_at), name))
      })

      due = current.earners(skill, @ticks).map(((i, name)) => {
        Tick { edition, lesson, hour } = @ticks[i]
        (edition, Text(lesson.title), hour, name)
      })

      expect step.missing.has(skill) == named.is_empty()
      expect named.size == due.size and due.all(source => named.has(source))
    }
  }
}

// A scene starts just after the hour, and each event comes an hour after the last.
fn hour_of(moment: Moment) -> Int { moment.ms() / 1h.ms() }

// ## The events

type Who = bo | cy

// With only three skills, lessons often overlap and learners often finish.
table Topic | skills: Str {
  grinding  | "Grinding"
  pouring   | "Pouring"
  espresso  | "Grinding,Tamping"
  latte     | "Tamping,Pouring"
}

// A u8 picks a lesson, or else one of the names so far. Where a name is none, it's a new one.
type Revision =
  | add(Topic)
  | remove(u8)
  | reteach(u8, Topic)
  | split(u8)
  | merge_first_two
  | add_named(u8)
  | bring_back(u8)
  | rename_skill(u8, u8?)
  | split_skill(u8, u8?)
  | combine_skills(u8, u8?)
  | discard

type Event =
  | check_off(Who, u8)
  | uncheck(Who, u8)
  | agree_to_uncheck(Who, u8)
  | check_off_all(Who)
  | leave(Who)
  | enroll(Who)
  | revise(Revision)
  | publish
  | revise_and_publish(Revision)
  | restart

type Events = List<Event> where it.size <= 16

// `previewed` is the outline as the author saw it after her last change, before any later ticks.
// `lineage` is the draft's, and `is_edited` says that she has done more to it than change skills.
data Scene {
  author: Author,
  learners: List<Learner>,
  transcripts: List<Transcript>,
  current: Release,
  previewed: Outline,
  lineage: Lineage,
  names: List<Skill> = ["Grinding", "Tamping", "Pouring"],
  is_edited: Bool = false,
  published: List<(Int, Lesson)>,  // each lesson of each edition, with that edition's number
}

fn Scene.new() -> Scene {
  author = start_course("ann")
  for topic in [Topic.espresso, :pouring] { author.add(topic.name, 40, topic.skills) }
  lessons = author.outline().lessons
  var lineage = Lineage {}
  lineage.publish(lessons)
  current = Release { number: 1, lessons, hour: hour_of(Clock.now()), lineage }
  publish_draft(author)
  learners = Who.all.map(who => enrolled(who.name, author, []))
  previewed = author.outline()
  Scene {
    author,
    learners,
    transcripts: Who.all.map(_ => Transcript {}),
    current,
    previewed,
    lineage,
    published: lessons.map(lesson => (1, copy lesson)),
  }
}

fn Scene.apply(edit self, event: Event) {
  match event {
    :check_off(who, choice) => @set_done(who, choice, true)
    :uncheck(who, choice) => @set_done(who, choice, false)
    :agree_to_uncheck(who, choice) => @set_done(who, choice, false, agrees: true)
    :check_off_all(who) => for choice in 0..@current.lessons.size { @set_done(who, choice, true) }
    :leave(who) => {
      @learners[Int(who)].client.send(Server.learning.leave(@author.course_id))
      @transcripts[Int(who)].is_enrolled = false
    }
    :enroll(who) => {
      @learners[Int(who)].client.send(Server.learning.enroll(@author.course_id))
      @transcripts[Int(who)].is_enrolled = true
    }
    :revise(revision) => @revise(revision)
    :publish => @publish()
    :revise_and_publish(revision) => {
      @revise(revision)
      @publish()
    }
    :restart => {
      kill()
      start([])
    }
  }
}

fn Scene.set_done(edit self, who: Who, choice: Int, is_done: Bool, agrees: Bool = false) {
  lesson = @current.lessons[choice % @current.lessons.size]
  call = Server.learning.set_done(lesson.id, @author.course_id, @current.number, is_done, agrees)
  status = @learners[Int(who)].client.post_call(call).status()
  edit transcript = @transcripts[Int(who)]
  var changed = copy transcript
  changed.set_done(@current, lesson, is_done, hour_of(Clock.now()))
  has_to_ask = transcript.finish is not none and changed.finish is none and not agrees
  expect status == if not transcript.is_enrolled { 403 } else if has_to_ask { 400 } else { 200 }
  if status == 200 { transcript = changed }
}

fn Scene.revise(edit self, revision: Revision) {
  (client, id, lessons) = (@author.client, @author.course_id, @previewed.lessons)
  skills = lessons.flat_map(lesson => lesson.skills)
  title = "Hour {hour_of(Clock.now()) % 24}"
  if revision is not :rename_skill(_, _) | :split_skill(_, _) | :combine_skills(_, _) {
    @is_edited = true
  }

  match revision {
    :add(topic) => @add(title, topic.skills)
    :add_named(choice) => @add(title, @names[choice % @names.size])
    :bring_back(choice) => @bring_back(choice)
    :remove(choice) => if lessons.size > 1 {
      client.send(Server.drafting.remove_lesson(id, Seen.of(lessons[choice % lessons.size])))
    }
    :reteach(choice, topic) => {
      was = lessons[choice % lessons.size]
      typed = Lesson { ..was, title, skills: details_of(title, 1, topic.skills).skills }
      reply = client.post_call(Server.drafting.update_lesson(id, was.id, Edit.of(was, typed)))
      expect reply.status() == @status_of_typing(typed.skills)
    }
    :split(choice) => {
      whole = lessons[choice % lessons.size]
      if whole.skills.size == 1 { return }
      plan = Split {
        first_title: whole.title,
        second_title: title,
        skills: [whole.skills[0]],
        minutes: 1,
      }

      splitting = Server.drafting.split_lesson(id, Seen.of(whole), plan)
      if whole.minutes > 1 {
        client.send(splitting)
      } else {
        expect client.send(splitting) fails e
          and e.message == "Leave some time for the first lesson."
      }
    }
    :merge_first_two => if lessons is [first, second, ..] {
      client.send(Server.drafting.merge_lessons(id, Seen.of((first, second)), title))
    }
    :rename_skill(choice, name) => @change([copy skills[choice % skills.size]], [@name(name)])
    :split_skill(choice, name) => {
      @change([copy skills[choice % skills.size]], [@name(name), @name(none)])
    }
    :combine_skills(choice, name) => {
      parts =
        Set.of([copy skills[choice % skills.size], copy skills[(Int(choice) + 1) % skills.size]])
      if parts.size == 2 { @change(parts.into_list(), [@name(name)]) }
    }
    :discard => {
      @author.discard()
      @lineage = @current.lineage
      @is_edited = false
    }
  }

  @previewed = client.send(Server.cohort.preview(id)).outline
  expect @previewed.changes.map(it => (it.from[..], it.to[..]))
    == @lineage.changes.map(it => (it.0[..], it.1[..]))
}

fn Scene.status_of_typing(self, skills: [Skill]) -> Int {
  if skills.any(skill => @lineage.replaced.has(skill)) { 400 } else { 200 }
}

fn Scene.add(self, title: Str, skills: Str) {
  details = details_of(title, 25, skills)
  reply = @author.client.post_call(Server.drafting.add_lesson(@author.course_id, details))
  expect reply.status() == @status_of_typing(details.skills)
}

fn Scene.bring_back(self, choice: Int) {
  (number, was) = @published[choice % @published.size]
  taught = was.skills.map(name => @lineage.identify(name))
  due = @names.filter(name => {
    not @lineage.replaced.has(name)
      and @lineage.share(@lineage.identify(name), taught) is not :nothing
  })

  call = Server.drafting.bring_back_lesson(@author.course_id, number, was.id)
  if due.any(name => @lineage.share(@lineage.identify(name), taught) is :part) {
    expect @author.client.post_call(call).status() == 400 and @author.outline() == @previewed
    return
  }

  skills = @author.client.send(call)
  var outline = @author.outline()
  added = outline.lessons.pop() else panic("one was added")
  expect outline == @previewed and added == Lesson { ..was, id: added.id, skills }
  expect skills.sorted() == due.sorted()
}

fn Scene.name(edit self, choice: u8?) -> Skill {
  if choice is some(at) { return @names[at % @names.size] }
  @names.push("Skill {@names.size}")
  @names[@names.size - 1]
}

fn Scene.change(edit self, from: List<Skill>, to: List<Skill>) {
  call = match (from, to) {
    ([skill], [name]) => Server.drafting.rename_skill(@author.course_id, skill, name)
    ([skill], _) => Server.drafting.split_skill(@author.course_id, skill, to)
    else => Server.drafting.combine_skills(@author.course_id, from, to[0])
  }

  is_allowed = @lineage.allows(from, to, @previewed.lessons)
  expect @author.client.post_call(call).status() == if is_allowed { 200 } else { 400 }
  if is_allowed { @lineage.change(from, to) }
}

fn Scene.drafted(self) -> Release? {
  if @previewed.lessons == @current.lessons and @lineage.changes.is_empty() { return none }
  var lineage = copy @lineage
  lineage.publish(@previewed.lessons)
  hour = hour_of(Clock.now())
  Release { number: @current.number + 1, lessons: @previewed.lessons, hour, lineage }
}

fn Scene.publish(edit self) {
  status = @author.client.post_call(Server.publishing.publish(Seen.of(@previewed), "")).status()
  expect status == if @drafted() is none { 400 } else { 200 }
  @current = @drafted() else return
  @published.extend(@current.lessons.map(lesson => (@current.number, copy lesson)))
  @previewed = @author.outline()
  @lineage = @current.lineage
  @is_edited = false
  for edit transcript in @transcripts { transcript.note_finish(@current) }
}

// ## What everyone is shown

fn Scene.expect_own_screens(self, who: Who) {
  (learner, transcript) = (@learners[Int(who)], @transcripts[Int(who)])
  journey = learner.journey()
  transcript.expect_progress(journey.course.progress, @current)
  transcript.expect_path(journey.steps, @current)
  expect journey.history.map(it => it.title)
    == transcript.ticks.reversed().map(tick => Text(tick.lesson.title))
  next = @current.lessons.first_where(lesson => not @current.covers(transcript.ticks, lesson))
  expect journey.course.next_lesson == next.map(lesson => Text(lesson.title))
  expect journey.course.is_enrolled == transcript.is_enrolled
  catalog = learner.client.send(Server.learning.catalog(none))
  expect catalog.taking + catalog.others == [journey.course]
  expect catalog.others.is_empty() == transcript.is_enrolled
}

fn Scene.expect_authors_screens(self) {
  (client, id) = (@author.client, @author.course_id)
  listed = client.send(Server.cohort.members(id)).sorted_by(it => it.name)
  forecasts = client.send(Server.cohort.preview(id)).forecasts.sorted_by(it => it.name)
  present = Who.all.filter(who => @transcripts[Int(who)].is_enrolled)
  expect listed.map(it => it.name) == present.map(who => Text(who.name))
  expect forecasts.size == if @drafted() is none { 0 } else { present.size }
  for i, who in present {
    var transcript = copy @transcripts[Int(who)]
    compared = client.send(Server.cohort.comparison(id, listed[i].id))
    transcript.expect_progress(listed[i].progress, @current)
    transcript.expect_path(compared.current.steps, @current)
    expect listed[i].last_active.map(hour_of) == transcript.ticks.last()?.hour

    drafted = @drafted() else continue
    transcript.expect_progress(forecasts[i].current, @current)
    transcript.note_finish(drafted)
    transcript.expect_progress(forecasts[i].drafted, drafted)
    transcript.expect_path(compared.drafted?.steps else [], drafted)

    // Whatever the model says, changes to skills alone give nobody more or less to do.
    if @is_edited { continue }
    Forecast { current: before, drafted: after, .. } = forecasts[i]
    expect (after.to_do, after.minutes_left, after.finish)
      == (before.to_do, before.minutes_left, before.finish)
  }
}

fn play_history(events: [Event]) {
  play(() => {
    var scene = Scene()
    for event in events {
      wait(1h)
      scene.apply(event)
      for who in Who.all { scene.expect_own_screens(who) }
      scene.expect_authors_screens()
    }
  })
}

test "in any history, the server shows everyone what a plain model does" (events: Events) {
  set_time_limit(5m)
  play_history(events)
}

// These events mostly get credit through several changes, which the test above seldom does.
data Round { first: Revision, split: u8, combined: u8, renamed: (u8, u8?), ticks: (u8, u8) }

test "in editions that each change several skills, the server agrees with the model" (
  rounds: (Round, Round),
) {
  set_time_limit(5m)
  play_history([copy rounds.0, copy rounds.1].flat_map(round => [
    Event.check_off(:bo, round.ticks.0),
    :revise(:split_skill(round.split, none)),
    :revise(round.first),
    :revise(:combine_skills(round.combined, none)),
    :revise_and_publish(:rename_skill(round.renamed.0, round.renamed.1)),
    :check_off(:cy, round.ticks.1),
  ]))
}

test "lessons that come back after drawn changes teach what the model says" (
  revisions: (Revision, Revision),
  choices: (u8, u8, u8, u8),
) {
  set_time_limit(5m)
  play_history([
    :check_off(:bo, 0),
    :revise(:split_skill(choices.0, none)),
    :revise_and_publish(revisions.0),
    :revise(:merge_first_two),
    :revise(:combine_skills(choices.1, none)),
    :revise(revisions.1),
    :revise(:bring_back(choices.2)),
    :revise_and_publish(:bring_back(choices.3)),
    :check_off_all(:cy),
  ])
}

test "a lesson comes back only if it taught all or none of a combined skill" {
  play_history([
    :revise(:merge_first_two),
    :revise_and_publish(:combine_skills(1, none)),
    :revise(:bring_back(0)),
    :revise(:bring_back(1)),
    :revise(:rename_skill(1, none)),
    :revise_and_publish(:bring_back(2)),
    :check_off(:bo, 1),
  ])
}

test "a graduate who unchecks, leaves and comes back in later editions keeps their first finish" {
  play_history([
    :revise(:split(0)), :check_off_all(:bo), :check_off(:cy, 0), :publish,
    :check_off_all(:bo), :uncheck(:bo, 0), :leave(:bo),
    :revise_and_publish(:remove(2)), :restart, :enroll(:bo), :uncheck(:bo, 1),
    :revise_and_publish(:add(:latte)), :check_off(:cy, 2), :uncheck(:cy, 2),
    :revise(:add(:pouring)),
  ])
}

test "a lesson of one minute can't be split, and the draft can still be published" {
  play_history([:revise(:split(0)), :revise(:reteach(1, :latte)), :revise_and_publish(:split(1))])
}

test "an untick needs agreement just when no other work would keep the finish" {
  play_history([
    :revise_and_publish(:add(:latte)), :check_off_all(:bo),
    :uncheck(:bo, 1), :uncheck(:bo, 2), :agree_to_uncheck(:bo, 2), :uncheck(:bo, 0),
  ])
}
