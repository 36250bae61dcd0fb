// The changes that an author makes to her lessons.
import unicode
import ../share/syllabus { Skill }

// Gives each skill once, spelled as the course already has it. Credit compares names exactly, so
// without this a stray capital would cost learners their credit.
pub fn respelled(typed: [Skill], known: [Skill]) -> List<Skill> {
  spellings = Map.of(known, skill => (unicode.name_key(skill), skill))
  var skills = Map<Text, Skill>()
  for name in typed {
    trimmed = Skill.of(unicode.trim(name)) else continue
    key = unicode.name_key(trimmed)
    if not skills.has(key) { skills[key] = spellings.get(key) else trimmed }
  }

  skills.values()
}
