// Small pieces that several screens draw.
import ../../share/syllabus { Lesson, Skill, total_minutes }

pub fn study_time(minutes: Int) -> Text {
  (hours, rest) = (minutes / 60, minutes % 60)
  if hours == 0 { return "{rest} min" }
  if rest == 0 { "{hours} h" } else { "{hours} h {rest} min" }
}

pub fn lesson_count(count: Int) -> Text { count.with_noun("lesson", "lessons") }

pub fn size_of(lessons: [Lesson]) -> Text {
  "{lesson_count(lessons.size)} · {study_time(total_minutes(lessons))}"
}

pub view SkillList(skills: [Skill], ...ul) {
  <ul class="skills" ...>
    for skill in skills { <li class="skill">{skill}</li> }
  </ul>
}
