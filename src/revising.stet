// The changes that an author makes to her lessons.
import unicode
import ../share/syllabus { Lesson, Skill }

// Gives each skill once, spelled as the course already has it. Credit compares names exactly, so
// without this a stray capital would cost learners their credit.
pub fn respelled(typed: [Skill], known: [Skill]) -> List<Skill> {
  spellings = Map.of(known, skill => (unicode.name_key(skill), skill))
  var skills = Map<Text, Skill>()
  for name in typed {
    trimmed = Skill.of(unicode.trim(name)) else continue
    key = unicode.name_key(trimmed)
    if not skills.has(key) { skills[key] = spellings.get(key) else trimmed }
  }

  skills.values()
}

// Puts the lesson at `from` just before the one with `next_id`, or last if there's no such lesson.
pub fn move(edit lessons: List<Lesson>, from: Int, next_id: Text?) {
  require 0 <= from < lessons.size
  claim is_permutation(lessons, old lessons)

  moved = lessons.remove(from)
  to = lessons.find_where(lesson => lesson.id == next_id) else lessons.size
  lessons.insert(to, moved)
}
