// Small pieces that several screens draw.
import ../../share/syllabus { Lesson, Skill, total_minutes }

pub fn study_time(minutes: Int) -> Text {
  (hours, rest) = (minutes / 60, minutes % 60)
  if hours == 0 { return "{rest} min" }
  if rest == 0 { "{hours} h" } else { "{hours} h {rest} min" }
}

pub fn lesson_count(count: Int) -> Text { count.with_noun("lesson", "lessons") }

pub fn size_of(lessons: [Lesson]) -> Text {
  "{lesson_count(lessons.size)} · {study_time(total_minutes(lessons))}"
}

pub view SkillList(skills: [Skill], ...ul) {
  <ul class="skills" ...>
    for skill in skills { <li class="skill">{skill}</li> }
  </ul>
}

pub view LessonList(lessons: [Lesson]) {
  <ol class="list">
    for lesson in lessons {
      <li><LessonSummary lesson={lesson}/></li>
    }
  </ol>
}

// `children` is for a badge beside the title.
pub view LessonSummary(lesson: Lesson, children: view()) {
  <div class="lesson">
    <div class="lesson-heading">
      <h3>{lesson.title}</h3>
      children()
      <span class="minutes">{study_time(lesson.minutes)}</span>
    </div>
    <SkillList skills={lesson.skills}/>
  </div>
}
