// Steps that the page tests share. Their clock starts at 9 am on Monday, 1 March 2027.
import json
import test_tabs { BrowserTab, css, open_blank_tab, open_tab, role, wait }
import ./rules/desk { Desk }
import ./rules/directory { Directory }
import ./rules/fixtures { person, speaks }
import ./rules/helpers { Helper, Shift }
import ./rules/languages { Language, LanguageId }
import ./rules/ticks { Weekday }
import ./state/clock { DeviceClock }
import ./state/store { Saved }

pub fn click_each(tab: BrowserTab, targets: [Str]) {
  for target in targets { tab.click(target) }
}

pub fn pick_language(tab: BrowserTab, field: Str, language: Str) {
  tab.type(field, language)
  tab.press("enter")
}

pub fn ask(tab: BrowserTab, language: Str, topic: Str) {
  pick_language(tab, "Visitor’s language", language)
  tab.type("Topic", topic)
}

pub fn add_hours(tab: BrowserTab, weekdays: [Weekday], from: Str, to: Str) {
  tab.click("Other hours")
  name = "Stretch {tab.count(css(".stretch"))}"
  for weekday in weekdays { tab.click("{name}, {weekday.label}") }
  tab.type("{name} from", from)
  tab.type("{name} to", to)
}

// One column of the table on the screen, counted from 1.
pub fn column(tab: BrowserTab, number: Int) -> List<Text> {
  tab.texts(css("tbody tr > :nth-child({number})"))
}

pub fn stored_desk(tab: BrowserTab) -> Desk {
  json.decode<Saved>(tab.stored(:local, "desk") else panic("nothing was saved")).desk
}

pub fn visits_and_unmet(tab: BrowserTab) -> (Int, Int) {
  desk = stored_desk(tab)
  (desk.bookings.size, desk.unmet.size)
}

pub fn language_id(tab: BrowserTab, name: Str) -> LanguageId {
  stored_desk(tab).directory.language_named(name) else panic("no language has this name")
}

pub fn restore_file(tab: BrowserTab, text: Str) {
  tab.add_file("backup.json", "application/json", text.bytes)
  if not tab.is_visible(role(:button, "Download a backup")) { tab.click("Records and backups") }
  tab.type(css("input[type=file]"), "backup.json")
}

pub fn downloaded_backup(tab: BrowserTab) -> Text {
  if not tab.is_visible(role(:button, "Download a backup")) { tab.click("Records and backups") }
  tab.click("Download a backup")
  (tab.downloads().last() else panic("nothing was downloaded")).text()
}

// Opens a branch whose only helper speaks Dari, handles Housing, and is in from 10 to 11 am.
pub fn with_amina(weekdays: [Weekday] = Weekday.all) -> BrowserTab {
  var listed = Directory()
  dari = listed.add_language(Language { name: "Dari" })
  listed.add_language(Language { name: "Kurdish" })
  listed.add_helper(Helper {
    ..person([speaks(dari)], [:housing]),
    name: "Amina",
    shifts: weekdays.map(weekday => Shift { weekday, from: 40, to: 44 }),
  })

  with_desk(Desk(listed))
}

// Amina speaks Dari and handles Housing, from 10 am to 2 pm on weekdays. On Wednesdays, Bashir
// can interpret from 5 to 8 pm, but isn't approved, and Carol can advise from 6:30 to 9 pm.
pub fn three_helpers() -> Desk {
  var listed = Directory()
  dari = listed.add_language(Language { name: "Dari" })
  english = listed.add_language(Language { name: "English" })
  listed.add_helper(Helper {
    ..person([speaks(dari)], [:housing]),
    name: "Amina",
    shifts: Weekday.all[..5].map(weekday => Shift { weekday, from: 40, to: 56 }),
  })

  listed.add_helper(Helper {
    ..person([speaks(dari), speaks(english)]),
    name: "Bashir",
    is_approved: false,
    shifts: [Shift { weekday: :wednesday, from: 68, to: 80 }],
  })

  listed.add_helper(Helper {
    ..person([speaks(english)], [:housing]),
    name: "Carol",
    shifts: [Shift { weekday: :wednesday, from: 74, to: 84 }],
  })

  Desk(listed)
}

// Opens that branch on a request to speak Dari about Housing.
pub fn asking_the_three() -> BrowserTab {
  tab = with_desk(three_helpers())
  ask(tab, "Dari", "Housing")
  tab
}

// Opens the sample, and gives Lucía today off, so that Ana's visit at 10 am falls through.
pub fn with_anas_visit_lost(form_open_for: Duration = 0s) -> BrowserTab {
  tab = open_tab("/#helpers")
  tab.click("Edit Lucía Ferreira")
  wait(form_open_for)
  click_each(tab, ["Add time away", "Save", "Change it anyway"])
  tab
}

// Closes the tab, and opens another some days later.
pub fn reopened_after(tab: BrowserTab, days: Int, address: Str) -> BrowserTab {
  tab.close()
  wait(24h * days)
  open_tab(address)
}

pub fn with_desk(desk: Desk, browser: Str = "tab") -> BrowserTab {
  tab = open_blank_tab(browser: browser)
  tab.store(:local, "desk", json.encode(Saved { desk, is_sample: false }))
  tab.visit("/")
  tab
}

// Has another tab do some work on the saved records, and returns what it saved. If `tab` doesn't
// hear of that, it's as if both acted at once. With `from_the_sample`, it's as if a backup were
// restored, in which the newest ids may mean other records than they do in `tab`.
pub fn another_tab_saves(
  tab: BrowserTab,
  work: fn(BrowserTab),
  is_heard: Bool,
  from_the_sample: Bool = false,
) -> ignorable Text? {
  other = open_blank_tab(browser: "other")
  if not from_the_sample { other.store(:local, "desk", tab.stored(:local, "desk")) }
  other.visit("/")
  work(other)
  theirs = other.stored(:local, "desk")
  tab.store(:local, "desk", theirs, is_heard: is_heard)
  theirs
}

// The time of the visit that's offered, if there is one.
pub fn offered(tab: BrowserTab) -> List<Text> { tab.texts(css(".found h2")) }

// Why there's no offer, and then what stops each helper who comes close.
pub fn verdict(tab: BrowserTab) -> List<Text> { tab.texts(css(".not-found h2, .misses p")) }

// The link's label changes while there's a visitor to tell.
pub fn go_to_recruit(tab: BrowserTab) { tab.click(css("nav a", showing: "Recruit")) }

// Goes to Recruit, and gives each skill with its count.
pub fn ranking(tab: BrowserTab) -> List<Text> {
  go_to_recruit(tab)
  tab.texts(css(".needs :is(strong, .count)")).chunks(2).map(it => it.join(", "))
}

pub data Paper { heading: List<Text>, lines: List<Text>, foot: List<Text> }

// The sheet that the browser would print now, which is empty if it wouldn't print one.
pub fn on_paper(tab: BrowserTab) -> Paper {
  tab.set_printing(true)
  paper = Paper {
    heading: tab.texts(css(".day-sheet > header > *, .no-visits")),
    lines: tab.texts(css(".day-sheet td")).chunks(4).map(cells => cells.join(" | ")),
    foot: tab.texts(css(".day-sheet footer :is(li, p)")),
  }

  expect tab.is_visible(css(".day-sheet footer")) == not paper.lines.is_empty()
  tab.set_printing(false)
  paper
}

pub fn printed(tab: BrowserTab) -> Paper {
  tab.click("Print this day")
  on_paper(tab)
}

// A clock that jumps with no timer going off, as when the device sleeps or its date is changed.
// During a `wait`, the page reads the time at which the wait began.
pub shared type JumpingClock { pub ahead: Duration = 0s }

pub JumpingClock is DeviceClock {
  fn now(self) -> Moment { Clock.now() + @ahead }
}

pub fn JumpingClock.jump(edit self, by: Duration) { @ahead += by }
