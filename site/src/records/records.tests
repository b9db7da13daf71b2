import test_tabs { BrowserTab, css, open_tab, role }
import ../steps {
  ask, click_each, downloaded_backup, offered, restore_file, stored_desk, with_amina,
}
import ../ways { Way, remove_a_request }

with test_tabs

fn emptied() -> BrowserTab {
  tab = open_tab("/")
  tab.click("Start your own directory")
  expect tab.has_text(css("dialog"), "14 helpers, 6 bookings and 9 unmet requests")
  tab.click("Erase and continue")
  tab
}

test "every screen of an empty directory says what to do" {
  tab = emptied()
  expect tab.is_visible("There are no helpers yet. Add the first to begin.")
  tab.reload()
  expect not tab.is_visible("Start your own directory")
  for (screen, words) in [
    ("Schedule", "Nothing is booked."),
    ("Languages", "None are recorded"),
    ("Recruit", "Nothing to recruit for."),
    ("Find help", "Nobody is on duty today."),
  ] {
    tab.click(screen)
    expect tab.has_text(css("main"), words)
  }

  ask(tab, "Tamil", "Housing")
  tab.click("Record as unmet")
  tab.click("Recruit")
  expect tab.texts(css(".needs strong")) == ["Speaking Tamil", "Topic: Housing"]
}

test "a backup brings everything back, in another browser" {
  backup = downloaded_backup(open_tab("/", browser: "old"))
  tab = emptied()
  restore_file(tab, backup)
  expect tab.has_text(css("dialog"), "Restore 14 helpers, 6 bookings and 9 unmet requests?")
  tab.click("Erase and continue")
  expect tab.stored(:local, "desk") == backup
}

test "a file that isn't a backup changes nothing, and nor does one that breaks a rule" {
  tab = open_tab("/")
  unapproved = downloaded_backup(tab).replace(`"is_approved":true`, `"is_approved":false`)
  for text in ["name,language", "\{}", unapproved] {
    restore_file(tab, text)
    expect tab.has_text(css(".toasts"), "nothing was changed") and tab.count(css("dialog")) == 0
  }

  expect tab.stored(:local, "desk") is none
}

test "records that can't be read are owned up to" {
  tab = open_tab("/")
  tab.store(:local, "desk", "\{")
  tab.reload()
  expect tab.has_text(css("main"), "The saved records couldn’t be read")
}

const damaged = `{"desk":{"directory":`

fn with_damaged_records() -> BrowserTab {
  tab = open_tab("/")
  tab.store(:local, "desk", damaged)
  tab.reload()
  tab
}

fn expect_refusal(tab: BrowserTab) {
  expect tab.stored(:local, "desk") == damaged
  expect tab.screen().contains("Nothing was saved")
  expect tab.has_text(css("main"), "The saved records couldn’t be read")
}

test "booking doesn't save the sample over records that can't be read" {
  tab = with_damaged_records()
  tab.click("Book this time")
  expect_refusal(tab)
  expect tab.count(css(".booked")) == 0
}

test "a tab doesn't save over unreadable records that it hasn't yet heard of" {
  tab = open_tab("/")
  tab.store(:local, "desk", damaged, is_heard: false)
  tab.click("Book this time")
  expect_refusal(tab)
}

test "no change of any kind saves the sample over records that can't be read" {
  set_time_limit(120s)
  way = each(Way.all.filter(it => not it.replaces_all))
  tab = open_tab("/")
  remove_a_request(tab)
  tab.store(:local, "desk", damaged)

  // A reload takes Undo away.
  if way != :undo { tab.reload() }
  way.begin(tab)
  way.finish(tab)
  expect_refusal(tab)
  expect not tab.screen().contains("Recorded as unmet") and not tab.is_visible("Undo")
}

test "a backup of records that can't be read has those records, and not the sample" {
  expect downloaded_backup(with_damaged_records()) == damaged
}

test "records that can't be read are replaced only once that's agreed to" {
  backup = downloaded_backup(open_tab("/", browser: "old"))
  tab = with_damaged_records()
  restore_file(tab, backup)
  expect tab.has_text(css("dialog"), "This erases the saved records that couldn’t be read.")
  tab.click("Cancel")
  expect tab.stored(:local, "desk") == damaged

  restore_file(tab, backup)
  tab.click("Erase and continue")
  expect tab.stored(:local, "desk") == backup
  expect not tab.has_text(css("main"), "couldn’t be read")
  tab.click("A relay through Arabic")
  tab.click("Book this time")
  expect tab.count(css(".booked")) == 1
}

test "a change that couldn't be saved is owned up to, and is saved with the next" {
  tab = open_tab("/")
  tab.set_storage_full(true)
  tab.click("Book this time")
  expect tab.screen().contains("Your changes couldn't be saved on this device.")

  tab.set_storage_full(false)
  tab.click("A letter in Tamil")
  tab.click("Record as unmet")
  expect (stored_desk(tab).bookings.size, stored_desk(tab).unmet.size) == (7, 10)
  expect not tab.has_text(css("main"), "Your latest changes aren’t saved")
}

test "a backup has the changes that couldn't be saved" {
  tab = open_tab("/")
  tab.type("Visitor’s name or a note", "Mr. Berhane")
  tab.set_storage_full(true)
  tab.click("Book this time")
  expect downloaded_backup(tab).contains("Mr. Berhane")
}

// Chantal Gagnon is number 40, and the last helper is number 53.
test "a backup is refused if the next helper would take the place of another" {
  tab = open_tab("/")
  backup = downloaded_backup(tab)
  expect backup.contains(`"last_id":53`)
  restore_file(tab, backup.replace(`"last_id":53`, `"last_id":` + "{each(39, 52)}"))
  expect tab.has_text(css(".toasts"), "nothing was changed") and tab.count(css("dialog")) == 0
}

const removals: List<(Text, Text)> = [
  ("/#recruit", "Remove Tamil, Sun, Feb 21"),
  ("/#languages", "Remove Hindi for Urdu, speaking"),
]

test "Undo doesn't put something from the old records into those that replaced them" {
  (address, button) = removals[each(0..removals.size)]
  tab = open_tab(address)
  tab.click(button)
  replacer = if each(false, true) { open_tab("/") } else { tab }
  replacer.click("Start your own directory")
  replacer.click("Erase and continue")

  tab.click(role(:button, "Undo"))
  expect stored_desk(tab).unmet.is_empty() and stored_desk(tab).directory.substitutes.is_empty()
  expect tab.has_text(css(".toasts"), "the records have been replaced")
}

test "Undo still works after another tab's booking, and keeps that booking" {
  (address, button) = removals[each(0..removals.size)]
  tab = open_tab(address)
  tab.click(button)
  open_tab("/").click("Book this time")

  tab.click(role(:button, "Undo"))
  desk = stored_desk(tab)
  expect (desk.unmet.size, desk.directory.substitutes.size, desk.bookings.size) == (9, 6, 7)
}

fn is_kept_anywhere(tab: BrowserTab, text: Str) -> Bool {
  tab.stored_keys(:local).any(key => (tab.stored(:local, key) else "").contains(text))
}

type Condition = sound | cut_short | from_a_newer_page

test "once the records are erased, in any way and any condition, nothing of them is kept" {
  set_time_limit(120s)
  tab = open_tab("/")
  tab.type("Visitor’s name or a note", "Mr. Berhane")
  tab.click("Book this time")
  text = tab.stored(:local, "desk") else panic("nothing was saved")
  tab.store(:local, "desk", match each(Condition.all) {
    :sound => text
    :cut_short => text.first_bytes(text.size - 1)
    :from_a_newer_page => text.replace(`"is_sample"`, `"branch":"Parkdale","is_sample"`)
  })

  tab.click("A letter in Tamil")
  tab.click("Record as unmet")
  expect is_kept_anywhere(tab, "Mr. Berhane")

  way = each(Way.all.filter(it => it.replaces_all))
  way.begin(tab)
  way.finish(tab)
  expect not is_kept_anywhere(tab, "Mr. Berhane")
}

test "while any change is unsaved, and only then, the page says so and asks before a reload" {
  set_time_limit(120s)
  (way, is_full) = (each(Way.all), each(true, false))
  tab = open_tab("/")
  if way is :undo | :load_sample { remove_a_request(tab) }
  tab.set_storage_full(is_full)
  way.begin(tab)
  way.finish(tab)

  expect tab.has_text(css("main"), "Your latest changes aren’t saved") == is_full
  tab.reload()
  expect tab.browser_messages().has("Leave site?") == is_full
}

test "a backup that was mended with a time in the wrong unit doesn't break Recruit" {
  tab = open_tab("/#recruit")
  backup = downloaded_backup(tab)
  restore_file(tab, backup.replace(`"request":`, `"lost_start":1803906000000,"request":`))
  tab.click("Erase and continue")
  expect tab.count(css(".lost")) == 9
}

// Dari and Kurdish are 1 and 2, and Amina is 3, so the next new language would be 4.
fn with_unlisted_language(saved: Str) -> Text {
  edited = saved.replace(`"abilities":[{"language":1,`, `"abilities":[{"language":4,`)
  expect edited != saved
  edited
}

test "a backup that names a language which it doesn't list is refused, with the reason" {
  tab = with_amina()
  if each(false, true) {
    ask(tab, "Dari", "Housing")
    tab.click("Book this time")
  }

  backup = downloaded_backup(tab)
  saved = tab.stored(:local, "desk")
  restore_file(tab, with_unlisted_language(backup))
  expect tab.count(css("dialog")) == 0 and tab.stored(:local, "desk") == saved
  expect tab.has_text(css(".toasts"), "names a language that it doesn’t list (number 4)")

  restore_file(tab, backup)
  tab.click("Erase and continue")
  expect tab.has_text(css(".toasts"), "The backup was restored.")
}

test "saved records that name an unlisted language still open, and nobody gains the next one" {
  tab = with_amina()
  tab.store(:local, "desk", with_unlisted_language(tab.stored(:local, "desk") else ""))
  tab.reload()
  expect not tab.has_text(css("main"), "couldn’t be read")

  click_each(tab, ["Languages", "Add a language"])
  tab.type("Name in English", "Kinyarwanda")
  click_each(tab, ["Save language", "Find help"])
  ask(tab, "Kinyarwanda", "Housing")
  expect offered(tab).is_empty() and tab.is_visible("Nobody speaks Kinyarwanda")
}

test "a backup is refused wherever it names a language that it doesn't list" {
  set_time_limit(120s)
  tab = open_tab("/")
  backup = downloaded_backup(tab)
  (section, field) = each(
    ("helpers", "language"),
    ("substitutes", "offered"),
    ("substitutes", "wanted"),
    ("bookings", "language"),
    ("unmet", "language"),
  )

  // 900 goes in front of the first such number in that section.
  (earlier, rest) = backup.cut_text("\"{section}\":")
  (between, later) = (rest else "").cut_text("\"{field}\":")
  restore_file(tab, "{earlier}\"{section}\":{between}\"{field}\":900{later else ""}")
  expect tab.count(css("dialog")) == 0 and tab.stored(:local, "desk") is none
  expect tab.has_text(css(".toasts"), "names a language that it doesn’t list (number 900")
}
