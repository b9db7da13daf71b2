// Steps that the page tests share. Their clock starts at 9 am on Monday, 1 March 2027.
import json
import test_tabs { BrowserTab, css }
import ./rules/desk { Desk }
import ./rules/languages { LanguageId }
import ./state/store { Saved }

pub fn pick_language(tab: BrowserTab, field: Str, language: Str) {
  tab.type(field, language)
  tab.press("enter")
}

pub fn ask(tab: BrowserTab, language: Str, topic: Str) {
  pick_language(tab, "Visitor’s language", language)
  tab.type("Topic", topic)
}

// One column of the table on the screen, counted from 1.
pub fn column(tab: BrowserTab, number: Int) -> List<Text> {
  tab.texts(css("tbody tr > :nth-child({number})"))
}

pub fn stored_desk(tab: BrowserTab) -> Desk {
  json.decode<Saved>(tab.stored(:local, "desk") else panic("nothing was saved")).desk
}

pub fn language_id(tab: BrowserTab, name: Str) -> LanguageId {
  stored_desk(tab).directory.language_named(name) else panic("no language has this name")
}
