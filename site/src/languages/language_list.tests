import test_tabs { BrowserTab, css, open_tab, wait }
import ../steps { pick_language }

with test_tabs

fn row_for(tab: BrowserTab, language: Str) -> List<Text> {
  tab.type("Search languages", language)
  wait(1s)
  tab.texts(css(".languages tbody tr > *"))
}

test "a language's row keeps those who speak it apart from those who read it" {
  tab = open_tab("/#languages")
  expect row_for(tab, "polish")
    == ["Polish Polski", "Oksana Melnyk, Piotr Nowak", "Piotr Nowak", "–", "Edit"]
  expect row_for(tab, "english")[1..3] == ["13 helpers", "11 helpers"]
  expect row_for(tab, "american")[1..4] == ["–", "–", "Chantal Gagnon, Daniel Roy"]
}

test "a visitor's unlisted language can be added on the spot, and then recruited for" {
  tab = open_tab("/")
  pick_language(tab, "Visitor’s language", "Kinyarwanda")
  tab.click("Save language")
  expect tab.is_visible("Nobody speaks Kinyarwanda")
  tab.click("Record as unmet")
  tab.click("Recruit")
  expect tab.is_visible("Speaking Kinyarwanda")
}

test "a language that's added as a sign language can only be signed" {
  tab = open_tab("/")
  pick_language(tab, "Visitor’s language", "Auslan")
  tab.click("It’s a sign language")
  tab.click("Save language")
  expect tab.is_visible("Nobody signs Auslan") and tab.is_disabled("Speaking")
}

test "adding a language from a helper's form doesn't send that form" {
  tab = open_tab("/#helpers")
  tab.click("Edit Joy Santos")
  pick_language(tab, "Add a language", "Cebuano")
  tab.click("Save language")
  expect tab.is_visible("Speaking Cebuano") and tab.count(css("[role=alert]")) == 0
}

test "a language can't be listed twice, however it's typed" {
  tab = open_tab("/#languages")
  tab.click("Add a language")
  tab.click("Save language")
  expect tab.is_visible("Give the language a name.")
  tab.type("Name in English", "  TAMIL ")
  tab.click("Save language")
  expect tab.is_visible("There’s already a language with this name.")
}

test "a language that's in use can be renamed but not removed" {
  tab = open_tab("/#languages")
  tab.click("Edit Greek")
  tab.click("Remove language")
  expect not tab.is_visible("Edit Greek")

  tab.click("Edit Farsi")
  expect not tab.is_visible("Remove language") and tab.is_disabled("It’s a sign language")
  tab.type("Name in English", "Persian")
  tab.click("Save language")
  expect row_for(tab, "persian")[1] == "Farah Ahmadi"
}

test "a language that only an unmet request uses can't be removed" {
  tab = open_tab("/#languages")
  _ = row_for(tab, "tibetan")
  tab.click("Edit Tibetan")
  expect tab.is_visible("It’s in use, so it can only be renamed.")
}
