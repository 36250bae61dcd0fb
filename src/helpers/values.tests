// Plain values, for tests that need no server.
import ../../share/syllabus { Edition, Lesson, Skill, SkillChange }
import ../credit { Work }

// A lesson whose id is its title, and whose skills are the words in `skills`.
pub fn lesson(title: Str, skills: Str, minutes: Int = 10) -> Lesson {
  Lesson { id: title, title, minutes, skills: skills.split(' ').list().map(word => Skill(word)) }
}

pub fn day(number: Int) -> Moment { Moment.epoch() + 24h * number }

// Editions come out every ten days.
pub fn edition(number: Int, lessons: [Lesson]) -> Edition {
  Edition { number, lessons: Frozen.of(copy lessons), note: "", published_at: day(number * 10) }
}

pub fn finished(taken: Lesson, edition: Int = 1, on_day: Int = 11) -> Work {
  Work {
    edition,
    lesson_id: taken.id,
    title: taken.title,
    skills: taken.skills,
    done_at: day(on_day),
  }
}

// Each side's skills are its words.
pub fn change(from: Str, to: Str) -> SkillChange {
  SkillChange { from: lesson("From", from).skills, to: lesson("To", to).skills }
}
