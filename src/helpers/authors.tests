// What an author does in a scene, by the calls that her page would make.
import calls { Edit, Seen }
import server/scenarios { TestClient }
import ../../share/syllabus { CourseDetails, Lesson, Parts, Skill, Skills }
import ../cohort { Preview }
import ../courses
import ../drafting { LessonDetails, Outline }
import ../publishing
import ./accounts { joined }

// An author at work on one course.
pub data Author { client: TestClient, course_id: Text }

pub fn start_course(name: Str, title: Str = "Barista basics") -> Author {
  client = joined(name)
  details = CourseDetails { title, summary: "All that you need for your first shift on the bar." }
  course_id = client.send(Server.courses.create(details))
  Author { client, course_id }
}

// `skills` has commas between its names.
pub fn details_of(title: Str, minutes: Int, skills: Str) -> LessonDetails {
  LessonDetails { title, minutes, skills: skills.split(',').list().map(name => Skill(name)) }
}

pub fn Author.add(self, title: Str, minutes: Int, skills: Str) {
  @add_lesson(details_of(title, minutes, skills))
}

pub fn Author.add_lesson(self, details: LessonDetails) {
  @client.send(Server.drafting.add_lesson(@course_id, details))
}

pub fn Author.outline(self) -> Outline {
  @client.send(Server.drafting.workbench(@course_id)).outline
}

pub fn Author.titles(self) -> List<Text> { @outline().lessons.map(lesson => Text(lesson.title)) }

pub fn Author.lesson(self, title: Str) -> Lesson {
  @outline().lessons.first_where(lesson => lesson.title == title) else panic("it isn't drafted")
}

pub fn Author.remove(self, title: Str) {
  @client.send(Server.drafting.remove_lesson(@course_id, Seen.of(@lesson(title))))
}

// Replaces the lesson that has `edited`'s id.
pub fn Author.update(self, edited: Lesson) {
  was = @outline().lessons.first_where(it => it.id == edited.id) else panic("it isn't drafted")
  _ = @client.send(Server.drafting.update_lesson(@course_id, was.id, Edit.of(was, edited)))
}

pub fn Author.rename(self, skill: Skill, name: Skill) {
  @client.send(Server.drafting.rename_skill(@course_id, skill, name))
}

pub fn Author.split_skill(self, skill: Skill, parts: Parts) {
  @client.send(Server.drafting.split_skill(@course_id, skill, parts))
}

pub fn Author.combine(self, parts: Parts, name: Skill) {
  @client.send(Server.drafting.combine_skills(@course_id, parts, name))
}

// Gives a lesson as it is in edition `number`.
pub fn Author.published(self, title: Str, number: Int) -> Lesson {
  edition = @client.send(Server.publishing.history(@course_id, number)).editions.last()
  edition?.lessons.first_where(lesson => lesson.title == title) else panic("it wasn't published")
}

pub fn Author.bring_back(self, title: Str, number: Int) -> Skills {
  @client.send(Server.drafting.bring_back_lesson(@course_id, number, @published(title, number).id))
}

pub fn Author.discard(self) { @client.send(Server.drafting.discard(Seen.of(@outline()))) }

pub fn Author.preview(self) -> Preview { @client.send(Server.cohort.preview(@course_id)) }

// Gives each learner's time left, now and under the draft, in the order of their names.
pub fn Author.forecasts(self) -> List<(Int, Int)> {
  forecasts = @preview().forecasts.sorted_by(it => it.name)
  forecasts.map(it => (it.current.minutes_left, it.drafted.minutes_left))
}

pub fn publish_draft(author: Author, note: Str = "") {
  author.client.send(Server.publishing.publish(Seen.of(author.outline()), note))
}

// Their titles count up from `first`.
pub fn publish_courses(author: TestClient, count: Int, first: Int = 1) {
  for number in first..first + count {
    details = CourseDetails { title: "{number}", summary: "" }
    course = Author { client: author, course_id: author.send(Server.courses.create(details)) }
    course.add("Latte art", 30, "Pouring")
    publish_draft(course)
  }
}
