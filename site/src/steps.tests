// Steps that the page tests share. Their clock starts at 9 am on Monday, 1 March 2027.
import test_tabs { BrowserTab, css }

pub fn pick_language(tab: BrowserTab, field: Str, language: Str) {
  tab.type(field, language)
  tab.press("enter")
}

pub fn ask(tab: BrowserTab, language: Str, topic: Str) {
  pick_language(tab, "Visitor’s language", language)
  tab.type("Topic", topic)
}

// One column of the table on the screen, counted from 1.
pub fn column(tab: BrowserTab, number: Int) -> List<Text> {
  tab.texts(css("tbody tr > :nth-child({number})"))
}
