// The courses that scenes begin with. Each is named for its title, and has one edition.
import ../../share/syllabus { Notes }
import ../drafting { LessonDetails }
import ./authors { Author, details_of, publish_draft, start_course }
import ./learners { Learner, enrolled }

// The first edition takes 2 h 10 min.
pub fn barista_basics(name: Str = "ann") -> Author {
  author = start_course(name)
  author.add("Pulling espresso", 60, "Grinding,Dosing,Tamping")
  author.add("Steaming milk", 25, "Steaming")
  author.add("Latte art", 30, "Pouring")
  author.add("The till", 15, "Cashing up")
  publish_draft(author)
  author
}

pub const barista_lessons: List<Text> = [
  "Pulling espresso", "Steaming milk", "Latte art", "The till",
]

// In Barista basics, this splits one lesson, merges two, drops one and adds one. The draft takes
// 2 h 15 min.
pub fn reorganize(author: Author) {
  for title in author.titles() { author.remove(title) }
  author.add("Dialing in", 35, "Grinding,Dosing")
  author.add("The perfect shot", 30, "Tamping")
  author.add("Milk drinks", 50, "Steaming,Pouring")
  author.add("Plant milks", 20, "Oat milk")
}

// This is the course that the tickets' cases use.
pub fn first_aid(cpr_notes: Notes = "") -> Author {
  author = start_course("ann", title: "First aid")
  author.add_lesson(LessonDetails { ..details_of("CPR", 90, "Compresions"), notes: cpr_notes })
  author.add("Breathing", 50, "Head tilt,Rescue breaths")
  author.add("Burns", 20, "Cooling")
  publish_draft(author)
  author
}

// The learner has 90 minutes left, all of them in CPR.
pub fn first_aid_under_way() -> (Author, Learner) {
  author = first_aid()
  (author, enrolled("bo", author, ["Breathing", "Burns"]))
}

// Each lesson teaches the skill that it's named for. They take 2 h, and their sizes are 206
// and 210.
pub fn emergencies() -> Author {
  author = start_course("ann", title: "Emergencies")
  author.add("CPR", 90, "CPR")
  author.add("Burns", 30, "Burns")
  publish_draft(author)
  author
}

// Each lesson teaches one skill, and the first of those is misspelled.
pub fn life_support() -> Author {
  author = start_course("ann", title: "Life support")
  author.add("CPR", 90, "Compresions")
  author.add("Airway", 30, "Head tilt")
  author.add("Breaths", 20, "Rescue breaths")
  publish_draft(author)
  author
}
