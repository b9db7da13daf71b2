import test_tabs { BrowserTab, css, open_tab }
import ../steps { ask }

with test_tabs

fn restore_file(tab: BrowserTab, text: Str) {
  tab.add_file("backup.json", "application/json", text.bytes)
  if not tab.is_visible("Restore a backup") { tab.click("Records and backups") }
  tab.type(css("input[type=file]"), "backup.json")
}

fn sample_backup(tab: BrowserTab) -> Text {
  tab.click("Records and backups")
  tab.click("Download a backup")
  tab.downloads()[0].text()
}

fn emptied() -> BrowserTab {
  tab = open_tab("/")
  tab.click("Start your own directory")
  expect tab.has_text(css("dialog"), "14 helpers, 6 bookings and 9 unmet requests")
  tab.click("Erase and continue")
  tab
}

test "every screen of an empty directory says what to do" {
  tab = emptied()
  expect tab.is_visible("There are no helpers yet. Add the first to begin.")
  tab.reload()
  expect not tab.is_visible("Start your own directory")
  for (screen, words) in [
    ("Schedule", "Nothing is booked."),
    ("Languages", "None are recorded"),
    ("Recruit", "Nothing to recruit for."),
    ("Find help", "Nobody is on duty today."),
  ] {
    tab.click(screen)
    expect tab.has_text(css("main"), words)
  }

  ask(tab, "Tamil", "Housing")
  tab.click("Record as unmet")
  tab.click("Recruit")
  expect tab.texts(css(".needs strong")) == ["Speaking Tamil", "Topic: Housing"]
}

test "a backup brings everything back, in another browser" {
  backup = sample_backup(open_tab("/", browser: "old"))
  tab = emptied()
  restore_file(tab, backup)
  expect tab.has_text(css("dialog"), "Restore 14 helpers, 6 bookings and 9 unmet requests?")
  tab.click("Erase and continue")
  expect tab.stored(:local, "desk") == backup
}

test "a file that isn't a backup changes nothing, and nor does one that breaks a rule" {
  tab = open_tab("/")
  unapproved = sample_backup(tab).replace(`"is_approved":true`, `"is_approved":false`)
  for text in ["name,language", "\{}", unapproved] {
    restore_file(tab, text)
    expect tab.has_text(css(".toasts"), "nothing was changed") and tab.count(css("dialog")) == 0
  }

  expect tab.stored(:local, "desk") is none
}

test "records that can't be read are owned up to" {
  tab = open_tab("/")
  tab.store(:local, "desk", "\{")
  tab.reload()
  expect tab.has_text(css("main"), "The saved records couldn’t be read")
}
