// A tab with a change that the browser wouldn't save, while other tabs go on.
import json
import test_tabs { BrowserTab, css, open_tab }
import ../rules/ticks { time_of }
import ../steps {
  another_tab_saves, ask, click_each, downloaded_backup, on_paper, printed, restore_file,
  stored_desk,
}
import ../ways { Way, remove_a_request }
import ./store { Saved }

with test_tabs

const out_of_date = "This tab is out of date"

fn book(tab: BrowserTab, language: Str) {
  tab.click("Find help")
  ask(tab, language, "Government forms")
  tab.click("Book this time")
}

// The first has a Spanish visit at 9 am that isn't saved, and the storage has since been freed.
fn two_tabs() -> (BrowserTab, BrowserTab) {
  first = open_tab("/")
  ask(first, "Greek", "Housing")
  first.click("Record as unmet")
  second = open_tab("/#schedule")
  first.set_storage_full(true)
  book(first, "Spanish")
  first.set_storage_full(false)
  (first, second)
}

test "a tab that's out of date says to reload, and prints and books nothing until then" {
  set_time_limit(180s)
  (first, second) = two_tabs()
  click_each(second, ["Cancel Arabic, Today at 12 pm", "Cancel the visit"])
  book(second, "Tagalog")
  theirs = second.stored(:local, "desk")
  expect first.has_text(css("main"), out_of_date) and not first.has_text(css("main"), "storage")

  first.click("Schedule")
  expect printed(first).heading.is_empty()
  expect first.has_text(css(".toasts"), "Nothing was printed, because this tab is out of date.")
  book(first, "Tagalog")
  expect first.has_text(css(".toasts"), "Nothing was changed") and first.count(css(".booked")) == 0
  expect first.stored(:local, "desk") == theirs

  kept = json.decode<Saved>(downloaded_backup(first)).desk
  last = kept.bookings.values().last() else panic("there are no visits")
  expect kept.bookings.size == 7 and time_of(last.start) == 36
  expect kept.directory.language_name(last.request.language) == "Spanish"

  first.reload()
  first.click("Schedule")
  expect not first.has_text(css("main"), out_of_date)
  expect printed(first).lines.map(line => line.cut_text(" Speaking").0) == [
    "9 am to 9:30 am | Tagalog",
    "10 am to 11 am | Spanish",
    "2 pm to 3 pm | Cantonese",
    "3 pm to 4 pm | Gujarati",
  ]
}

test "until another tab saves, an unsaved visit is printed, and is saved with the next booking" {
  set_time_limit(120s)
  (first, second) = two_tabs()
  second.click("Print this day")
  first.click("Schedule")
  expect printed(first).lines[0].starts_with("9 am to 9:30 am | Spanish")
  book(first, "Tagalog")
  expect stored_desk(first).bookings.size == 8 and first.count(css("main [role=alert]")) == 0

  // It has nothing unsaved now, so it follows the other tab again.
  click_each(second, ["Cancel Arabic, Today at 12 pm", "Cancel the visit"])
  first.click("Schedule")
  expect printed(first).lines.size == 5 and not first.has_text(css("main"), out_of_date)
}

fn book_the_example(tab: BrowserTab) { tab.click("Book this time") }

// Nothing has been saved yet, and the removal isn't either.
fn with_unsaved_removal() -> BrowserTab {
  tab = open_tab("/")
  tab.set_storage_full(true)
  remove_a_request(tab)
  tab.set_storage_full(false)
  tab
}

test "a tab that's out of date changes no record in any way, even if it wasn't told" {
  set_time_limit(180s)
  way = each(Way.all)
  tab = with_unsaved_removal()
  own = downloaded_backup(tab)
  tab.press("escape")
  theirs = another_tab_saves(tab, book_the_example, is_heard: each(true, false))
  way.begin(tab)

  // The question that comes before the records are replaced isn't even asked.
  if way.replaces_all { expect tab.count(css("dialog")) == 0 } else { way.finish(tab) }
  expect tab.has_text(css("body"), "Nothing was changed")
  if way == :edit_helper { click_each(tab, ["Cancel", "Discard"]) }
  if way == :remove_language { tab.click("Close") }

  expect tab.has_text(css("main"), out_of_date) and tab.stored(:local, "desk") == theirs
  expect downloaded_backup(tab) == own
}

test "the records aren't replaced if a tab goes out of date while it's asking" {
  set_time_limit(120s)
  way = each(Way.all.filter(it => it.replaces_all))
  tab = with_unsaved_removal()
  way.begin(tab)
  theirs = another_tab_saves(tab, book_the_example, is_heard: each(true, false))
  way.finish(tab)
  expect tab.has_text(css(".toasts"), "Nothing was changed")
    and tab.stored(:local, "desk") == theirs
}

test "a tab that's out of date prints no sheet, by the button or by the browser" {
  set_time_limit(180s)
  tab = with_unsaved_removal()
  tab.click("Schedule")
  expect printed(tab).lines.size == 4
  is_heard = each(true, false)
  if each(true, false) {
    another_tab_saves(tab, book_the_example, is_heard: is_heard)
  } else {
    tab.store(:local, "desk", "damaged", is_heard: is_heard)
  }

  if each(false, true) { tab.click("Print this day") }
  tab.set_printing(true)
  expect not tab.is_visible(css(".day-sheet")) and tab.has_text(css("main"), out_of_date)
}
