// Opening the page's screens, and using their forms.
import test_tabs { BrowserTab, css }
import ./authors { Author }

pub fn open_dialog(author: Author) -> BrowserTab {
  tab = author.client.open_tab("/teach/{author.course_id}/preview")
  tab.click("Publish…")
  tab
}

pub fn warning_in(tab: BrowserTab) -> List<Text> { tab.texts(css("dialog .alert :is(p, li)")) }
