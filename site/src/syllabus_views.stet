// How several screens show lessons, skills, changes to skills and lengths of time.
import ../../share/syllabus { Lesson, Skill, SkillChange, quoted, total_minutes }

pub fn study_time(minutes: Int) -> Text {
  (hours, rest) = (minutes / 60, minutes % 60)
  if hours == 0 { return "{rest} min" }
  if rest == 0 { "{hours} h" } else { "{hours} h {rest} min" }
}

pub fn lesson_count(count: Int) -> Text { count.with_noun("lesson", "lessons") }

// Gives a caption such as "4 lessons · 2 h 10 min".
pub fn count_and_time(lessons: [Lesson]) -> Text {
  "{lesson_count(lessons.size)} · {study_time(total_minutes(lessons))}"
}

pub view SkillList(skills: [Skill], ...ul) {
  <ul class="skills" ...>
    for skill in skills { <li class="skill">{skill}</li> }
  </ul>
}

pub view ChangeList(changes: [SkillChange]) {
  if not changes.is_empty() {
    <div class="skill-group skill-changes">
      <h3>"Changes to skills ({changes.size})"</h3>
      <ol>
        for i, change in changes key i { <li>{described(change)}</li> }
      </ol>
    </div>
  }
}

fn described(change: SkillChange) -> Text {
  (from, to) = (quoted(change.from), quoted(change.to))
  if change.to.size > 1 { return "Split {from} into {to}" }
  if change.from.size > 1 { "Combined {from} into {to}" } else { "Renamed {from} to {to}" }
}

// `control` draws what the viewer can do with a lesson, if anything.
pub view LessonList(lessons: [Lesson], control: view(Lesson)) {
  <ol class="list">
    for lesson in lessons {
      <li><LessonSummary lesson={lesson}/>control(lesson)</li>
    }
  </ol>
}

// `children` is for a badge beside the title.
pub view LessonSummary(lesson: Lesson, children: view()) {
  <div class="lesson">
    <div class="lesson-heading">
      <h3>{lesson.title}</h3>
      children()
      <span class="minutes">{study_time(lesson.minutes)}</span>
    </div>
    <SkillList skills={lesson.skills}/>
  </div>
}
