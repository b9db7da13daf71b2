import test_tabs { BrowserTab, css, open_tab, role }
import ../steps { ask, pick_language }

with test_tabs

fn record(tab: BrowserTab, offered: Str, wanted: Str) {
  pick_language(tab, "this language", offered)
  pick_language(tab, "may help a visitor in", wanted)
  tab.click("Record substitute")
}

fn rating_for(tab: BrowserTab, language: Str, topic: Str) -> List<Text> {
  tab.click("Find help")
  ask(tab, language, topic)
  rating = tab.texts(css(".rating"))
  tab.click("Languages")
  rating
}

test "a related language is used once it's recorded, and recording it again changes its level" {
  tab = open_tab("/")
  expect rating_for(tab, "Italian", "Government forms").is_empty()
  record(tab, "Spanish", "Italian")
  expect rating_for(tab, "Italian", "Government forms") == ["Rated Good"]

  tab.type("rated at best", "Fluent")
  record(tab, "Spanish", "Italian")
  expect tab.texts(css(".pair")).count(it => it == "Spanish for Italian") == 1
  expect rating_for(tab, "Italian", "Government forms") == ["Rated Fluent"]
}

test "a substitute that's recorded for reading isn't used for speaking" {
  tab = open_tab("/#languages")
  tab.type("A helper who", "reads")
  record(tab, "Spanish", "Italian")
  expect rating_for(tab, "Italian", "Government forms").is_empty()
  tab.click("Find help")
  tab.click("Reading")
  expect tab.texts(css(".rating")) == ["Rated Good"]
}

test "a removed substitute is no longer used, until that's undone" {
  tab = open_tab("/#languages")
  tab.click("Remove Hindi for Urdu, speaking")
  expect rating_for(tab, "Urdu", "Jobs and résumés").is_empty()
  tab.click(role(:button, "Undo"))
  expect rating_for(tab, "Urdu", "Jobs and résumés") == ["Rated Good"]
}

test "removing a substitute that a visit relies on asks first" {
  tab = open_tab("/")
  ask(tab, "Urdu", "Jobs and résumés")
  tab.click("Book this time")
  tab.click("Languages")
  tab.click("Remove Hindi for Urdu, speaking")
  tab.click("Go back")
  expect tab.texts(css(".pair")).has("Hindi for Urdu")
}

test "a substitute that makes no sense is refused" {
  tab = open_tab("/#languages")
  tab.click("Record substitute")
  expect tab.is_visible("Choose both languages from their lists.")
  record(tab, "Tamil", "Tamil")
  expect tab.is_visible("Choose two different languages.")
  record(tab, "English", "ASL")
  expect tab.has_text(role(:alert), "A sign language can only be signed")
  expect tab.count(css(".pair")) == 6
}

test "a double click removes one substitute, and not the next as well" {
  tab = open_tab("/#languages")
  tab.double_click("Remove Hindi for Urdu, speaking")
  expect tab.texts(css(".pair"))[..2] == ["Urdu for Hindi", "Farsi for Dari"]
}
