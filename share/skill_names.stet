// When two names are one skill. Credit compares names exactly, so a typed name is first matched
// here with the course's. Otherwise a stray capital or space would cost learners their credit.
//
// Two names are one skill if they differ only in capitals, in how an accent is encoded, or in their
// runs of white space. Spaces once counted, so an older course may have *look-alikes*, which are
// separate skills that differ only in their spaces. Those are told apart by their spacing.
import text_search
import unicode
import ./syllabus { Skill }

pub fn single_spaced(name: Str) -> Text { unicode.words(name).join(" ") }

fn key_of(name: Str) -> Text { single_spaced(unicode.name_key(name)) }

// ## On the server, which decides

// Skills that can be found by any name that's one with theirs.
pub type Spellings { by_key: Map<Text, List<Skill>> }

pub fn Spellings.new(skills: [Skill]) -> Spellings {
  Spellings { by_key: skills.group_by(skill => key_of(skill)) }
}

// Of several look-alikes, this gives the first.
pub fn Spellings.find(self, name: Str) -> Skill? { (try @by_key.get(key_of(name))).first() }

// Finds a skill only if the name has its spacing too.
pub fn Spellings.find_spaced_as(self, name: Str) -> Skill? {
  spaced_key = unicode.name_key(name)
  (try @by_key.get(key_of(name))).first_where(skill => unicode.name_key(skill) == spaced_key)
}

// Adds the name as a new skill, and gives it as that's saved.
pub fn Spellings.add_new(edit self, name: Skill) -> Skill {
  skill = Skill(single_spaced(name))
  @by_key.get_or_insert(key_of(name), []).push(skill)
  skill
}

// Gives each skill once, spelled as it is in `known`. `own` has the skills of the lesson that's
// being edited, which keep their spacing but may get other capitals.
pub fn respelled(typed: [Skill], known: [Skill], own: [Skill] = []) -> List<Skill> {
  names = typed.filter_map(name => Skill.of(unicode.trim(name)))
  in_lesson = Spellings(own)
  kept = names.filter(name => in_lesson.find_spaced_as(name) is not none)

  var in_course = Spellings(known + kept), skills = Set<Skill>()
  for name in names {
    found = in_course.find_spaced_as(name) else in_course.find(name)
    skills.add(found else in_course.add_new(name))
  }

  skills.into_list()
}

// ## On the page, which helps her to pick a skill
// These compare by `text_search`, which is small enough for a page. The server takes what they
// pick only if it's exactly a skill's name.

// Gives the skill that the name is, apart from capitals and white space.
pub fn skill_named(name: Str, skills: [Skill]) -> Skill? {
  spaced = single_spaced(name)
  alike = skills.filter(skill => text_search.equals_no_case(single_spaced(skill), spaced))
  closest_first(alike, name, skill => text_search.equals_no_case(skill, name)).first()
}

// Gives the skills that contain the text, ignoring capitals and accents. One that was typed in full
// comes before longer ones.
pub fn search(text: Str, skills: [Skill]) -> List<Skill> {
  found = skills.filter(skill => text_search.contains(skill, text))
  closest_first(found, text, skill => text_search.contains(text, skill))
}

// The very name comes first, then the skills that are close to it, and then the rest.
fn closest_first(skills: [Skill], name: Str, is_close: fn(Skill) -> Bool) -> List<Skill> {
  skills.sorted_by(skill => (skill != name, not is_close(skill)))
}
