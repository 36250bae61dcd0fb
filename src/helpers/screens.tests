// Opening the page's screens, and using their forms.
import test_tabs { BrowserTab, css }
import ./authors { Author }
import ./learners { Learner }

// ## Screens

pub type StudioTab = learners | draft | preview | editions

// Opens one of an author's screens for her course, and then clicks each of `clicks`.
pub fn open_studio(author: Author, shown: StudioTab, clicks: List<Text> = []) -> BrowserTab {
  section = if shown is :learners { "" } else { "/{shown.name}" }
  tab = author.client.open_tab("/teach/{author.course_id}{section}")
  for label in clicks { tab.click(label) }
  tab
}

pub fn open_course(learner: Learner) -> BrowserTab {
  learner.client.open_tab("/courses/{learner.course_id}")
}

pub fn open_publish_dialog(author: Author) -> BrowserTab {
  open_studio(author, :preview, ["Publish…"])
}

pub fn warning_in(tab: BrowserTab) -> List<Text> { tab.texts(css("dialog .alert :is(p, li)")) }
pub fn changes_in(tab: BrowserTab) -> List<Text> { tab.texts(css(".skill-changes li")) }

pub fn notices(tab: BrowserTab) -> List<Text> {
  tab.texts(css(".notices [data-kind=success] > :not(button)"))
}

// ## Forms

pub const lesson_field = "Skills it teaches"
pub const parts_field = "Its parts"
pub const combine_field = "Skills to combine"

// Opens the form for a new lesson, and gives it a title and 10 minutes, or as many as are passed.
pub fn begin_lesson(author: Author, title: Str, minutes: Int = 10) -> BrowserTab {
  tab = open_studio(author, :draft, ["Add lesson"])
  tab.type("Title", title)
  tab.type("Minutes", "{minutes}")
  tab
}

pub fn enter(tab: BrowserTab, field: Str, text: Str) {
  tab.type(field, text)
  tab.press("enter")
}
