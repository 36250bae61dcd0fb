// The courses that scenes begin with.
import ./authors { Author, publish_draft, start_course }

// The first edition takes 2 h 10 min.
pub fn running_course(name: Str = "ann") -> Author {
  author = start_course(name)
  author.add("Pulling espresso", 60, "Grinding,Dosing,Tamping")
  author.add("Steaming milk", 25, "Steaming")
  author.add("Latte art", 30, "Pouring")
  author.add("The till", 15, "Cashing up")
  publish_draft(author)
  author
}

pub const every_lesson: List<Text> = ["Pulling espresso", "Steaming milk", "Latte art", "The till"]

// This splits one lesson, merges two, drops one and adds one. The draft takes 2 h 15 min.
pub fn reorganize(author: Author) {
  for title in author.titles() { author.remove(title) }
  author.add("Dialing in", 35, "Grinding,Dosing")
  author.add("The perfect shot", 30, "Tamping")
  author.add("Milk drinks", 50, "Steaming,Pouring")
  author.add("Plant milks", 20, "Oat milk")
}

// The first edition takes 2 h, and its lessons' sizes are 206 and 210.
pub fn first_aid() -> Author {
  author = start_course("ann", title: "First aid")
  author.add("CPR", 90, "CPR")
  author.add("Burns", 30, "Burns")
  publish_draft(author)
  author
}

pub fn misspelled_course() -> Author {
  ann = start_course("ann", title: "First aid")
  ann.add("CPR", 90, "Compresions")
  ann.add("Airway", 30, "Head tilt")
  ann.add("Breaths", 20, "Rescue breaths")
  publish_draft(ann)
  ann
}
