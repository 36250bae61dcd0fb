// The changes that an author makes to her lessons.
import calls
import ../share/syllabus { Lesson, Minutes, Notes, Skill, Skills, Title }

// The second lesson gets these skills and minutes, and the first keeps the rest.
pub data Split { first_title: Title, second_title: Title, skills: List<Skill>, minutes: Minutes }

pub fn split(whole: Lesson, plan: Split, second_id: Str) -> (Lesson, Lesson) {
  // The halves teach just what the whole did, so whoever took it is credited with both.
  claim if succeeds {
    every skill: Skill {
      whole.skills.has(skill) == (result.0.skills.has(skill) or result.1.skills.has(skill))
    }
  }

  claim if succeeds { result.0.minutes + result.1.minutes == whole.minutes }

  moved = Skills.of(whole.skills.filter(skill => plan.skills.has(skill)))
    else fail calls.invalid("Choose a skill for the second lesson.", field: "skills")
  kept = Skills.of(whole.skills.filter(skill => not plan.skills.has(skill)))
    else fail calls.invalid("Leave a skill for the first lesson.", field: "skills")
  minutes_kept = Minutes.of(whole.minutes - plan.minutes)
    else fail calls.invalid("Leave some time for the first lesson.", field: "minutes")

  first = Lesson { ..whole, title: plan.first_title, minutes: minutes_kept, skills: kept }
  (first, Lesson { id: second_id, title: plan.second_title, minutes: plan.minutes, skills: moved })
}

pub fn merged(first: Lesson, second: Lesson, title: Title) -> Lesson {
  claim if succeeds {
    every skill: Skill {
      result.skills.has(skill) == (first.skills.has(skill) or second.skills.has(skill))
    }
  }

  claim if succeeds { result.minutes == first.minutes + second.minutes }

  skills = Skills.of(first.skills + second.skills.filter(skill => not first.skills.has(skill)))
    else fail calls.invalid("Together they teach too many skills for one lesson.")
  minutes = Minutes.of(first.minutes + second.minutes)
    else fail calls.invalid("Together they take too long for one lesson.")
  notes = Notes.of("{first.notes}\n\n{second.notes}".trim())
    else fail calls.invalid("Together their notes are too long for one lesson.")

  Lesson { id: first.id, title, minutes, skills, notes }
}
