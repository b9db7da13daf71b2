import test_tabs { BrowserTab, css, open_tab, wait }
import ../rules/bookings { Booking }
import ../rules/desk { Desk }
import ../rules/fixtures { arabic, asking_in, directory_of, monday, person, speaks }
import ../rules/helpers { Helper, Shift }
import ../rules/requests { Request }
import ../rules/ticks { tick_at }
import ../sample/branch
import ../steps {
  JumpingClock, Paper, another_tab_saves, ask, asking_the_three, click_each, on_paper, printed,
  stored_desk, three_helpers, with_desk,
}
import ../state/clock { DeviceClock }

with test_tabs, DeviceClock = JumpingClock {}

fn show_day(tab: BrowserTab, days_ahead: Int) {
  tab.click("Schedule")
  for _ in 0..days_ahead { tab.click("Next day") }
}

test "the sample's sheet is the same however the list is searched or sorted, and saves nothing" {
  tab = with_desk(branch.sample_desk(monday))
  show_day(tab, 0)
  saved = tab.stored_keys(:local).map(key => (key, tab.stored(:local, key)))
  paper = printed(tab)
  expect paper.heading == ["Visits on Mon, Mar 1, 2027", "Printed on Mon, Mar 1, 2027 at 9 am"]
  expect paper.lines == [
    "10 am to 11 am | Spanish Speaking | Children and school Ana, school registration | Lucía Ferreira",
    "12 pm to 1 pm | Arabic Speaking | Government forms Health card renewal | Omar Haddad",
    "2 pm to 3 pm | Cantonese Speaking | Computers and printing Mr. Wong, new tablet | Mei-Ling Chan",
    "3 pm to 4 pm | Gujarati Speaking | Jobs and résumés Résumé review | Rohan Mehta",
  ]
  expect paper.foot == [
    "Children and school: 1",
    "Computers and printing: 1",
    "Government forms: 1",
    "Jobs and résumés: 1",
  ]

  tab.click(css(".visits th button", text: "Language"))
  expect steps.column(tab, 4).first() == "Omar Haddad" and printed(tab) == paper
  tab.type("Search visits", "Cantonese")
  wait(1s)
  expect steps.column(tab, 4) == ["Mei-Ling Chan"] and printed(tab) == paper
  expect tab.stored_keys(:local).map(key => (key, tab.stored(:local, key))) == saved
}

test "visits that start together go by helper, and the topic with the most leads the foot" {
  tab = open_tab("/")
  tab.click("New request")
  ask(tab, "Spanish", "Government forms")
  tab.type("Starting at", "12 pm")
  tab.click("Book this time")
  show_day(tab, 0)
  paper = printed(tab)
  expect paper.lines[1..3] == [
    "12 pm to 12:30 pm | Spanish Speaking | Government forms | Lucía Ferreira",
    "12 pm to 1 pm | Arabic Speaking | Government forms Health card renewal | Omar Haddad",
  ]
  expect paper.foot[..2] == ["Government forms: 2", "Children and school: 1"]
}

test "a visit that's over is left off, and a day that has passed can't be printed" {
  set_time_limit(120s)
  tab = open_tab("/#schedule")
  wait(210m)
  paper = printed(tab)
  expect paper.lines.size == 3 and paper.lines[0].starts_with("12 pm to 1 pm | Arabic")
  wait(29m)
  expect printed(tab).heading[1] == "Printed on Mon, Mar 1, 2027 at 12:59 pm"
  wait(1m)
  expect printed(tab).foot == ["Computers and printing: 1", "Jobs and résumés: 1"]
  expect printed(tab).lines.size == 2
  wait(3h)
  expect printed(tab) == Paper {
    heading: [
      "Visits on Mon, Mar 1, 2027",
      "Printed on Mon, Mar 1, 2027 at 4 pm",
      "There are no visits to come on this day.",
    ],
    lines: [],
    foot: [],
  }

  tab.click("Previous day")
  expect tab.texts(css(".day h2")) == ["Sun, Feb 28"] and tab.is_disabled("Print this day")
}

test "a confidential visit's topic and note aren't printed, even while they're on the screen" {
  tab = open_tab("/")
  show_day(tab, 1)
  is_revealed = each(false, true)
  if is_revealed { tab.click("Show confidential details") }
  expect tab.screen().contains("Health services") == is_revealed
  expect printed(tab) == Paper {
    heading: ["Visits on Tue, Mar 2, 2027", "Printed on Mon, Mar 1, 2027 at 9 am"],
    lines: [
      "1 pm to 2 pm | LSQ Signing | Jobs and résumés Marc, job application | Chantal Gagnon (interprets) and Daniel Roy",
      "4 pm to 5 pm | Somali Speaking | Confidential | Hodan Warsame (interprets) and Daniel Roy",
    ],
    foot: ["Jobs and résumés: 1", "1 confidential visit isn’t counted."],
  }

  tab.set_printing(true)
  expect tab.screen().contains("Somali")
  expect not tab.screen().contains("Amina") and not tab.screen().contains("Health services")
}

test "the note of a request that wasn't booked isn't printed as the next visitor's" {
  tab = open_tab("/")
  tab.click("New request")
  ask(tab, "Spanish", "Health services")
  tab.click("Confidential")
  tab.type("Visitor’s name or a note", "Mrs K, eviction")
  if each(false, true) {
    tab.click("Let the visitor point to it")
    tab.click("Tagalog")
  } else {
    steps.pick_language(tab, "Visitor’s language", "Tagalog")
  }

  expect tab.value("Visitor’s name or a note") == "" and tab.is_checked("Confidential")
  tab.type("Topic", "Government forms")
  click_each(tab, ["Confidential", "Book this time", "Schedule"])
  expect printed(tab).lines[0]
    == "9 am to 9:30 am | Tagalog Speaking | Government forms | Joy Santos"
  expect not (tab.stored(:local, "desk") else panic("nothing was saved")).contains("eviction")
}

test "the sheet is never on the screen, and once the page is used again, it prints as itself" {
  tab = open_tab("/#helpers")
  show_day(tab, 0)
  expect on_paper(tab).heading.is_empty()
  expect printed(tab).lines.size == 4 and not tab.is_visible(css(".day-sheet"))
  expect on_paper(tab).lines.size == 4
  match each("click", "key", "back") {
    "click" => tab.click("Next day")
    "key" => tab.press("shift")
    else => tab.back()
  }

  tab.set_printing(true)
  expect tab.is_visible(css("main h1")) and not tab.is_visible(css(".day-sheet"))
}

const amina_at_ten = "10 am to 10:30 am | Dari Speaking | Housing | Amina"
const the_relay = "6:30 pm to 7 pm | Dari Speaking | Housing Lease | Bashir (interprets) and Carol"

fn with_two_on_wednesday() -> BrowserTab {
  tab = asking_the_three()
  tab.click("Evenings")
  tab.type("Visitor’s name or a note", "Lease")
  tab.click("Book this time")
  ask(tab, "Dari", "Housing")
  tab.type("From", "Wed, Mar 3")
  tab.click("Book this time")
  show_day(tab, 2)
  tab
}

test "a later day's sheet has its own date, and says who interprets in a relay" {
  expect printed(with_two_on_wednesday()) == Paper {
    heading: ["Visits on Wed, Mar 3, 2027", "Printed on Mon, Mar 1, 2027 at 9 am"],
    lines: [amina_at_ten, the_relay],
    foot: ["Housing: 2"],
  }
}

fn wednesday_and_thursday(tab: BrowserTab) -> List<List<Text>> {
  wednesday = printed(tab).lines
  tab.click("Next day")
  thursday = printed(tab).lines
  tab.click("Previous day")
  [wednesday, thursday]
}

test "a visit stays on its old day's sheet until it's moved, in every tab" {
  set_time_limit(120s)
  tab = with_two_on_wednesday()
  other = open_tab("/")
  show_day(other, 2)
  tab.click("Move Dari, Wed, Mar 3 at 10 am")
  tab.type("From", "Thu, Mar 4")
  show_day(tab, 2)
  for it in [tab, other] {
    expect wednesday_and_thursday(it) == [[amina_at_ten, the_relay], []]
  }

  click_each(tab, ["Find help", "Move to this time"])
  show_day(tab, 2)
  for it in [tab, other] {
    expect wednesday_and_thursday(it) == [[the_relay], [amina_at_ten]]
  }
}

test "a visit that runs past midnight is on both days' sheets, with both dates" {
  var desk = three_helpers()
  var listed = copy desk.directory
  id = listed.helpers.keys()[0]
  late = [
    Shift { weekday: :friday, from: 92, to: 96 },
    Shift { weekday: :saturday, from: 0, to: 4 },
  ]
  listed.replace_helper(id, Helper {
    ..listed.helpers[id],
    shifts: listed.helpers[id].shifts + late,
  })

  desk.revise(listed, 0)
  (length, when, is_on_saturday) = each(
    ("2 hours", "Fri, Mar 5 at 11 pm to Sat, Mar 6 at 1 am", true),
    ("1 hour", "11 pm to 12 am", false),
  )
  tab = with_desk(desk)
  ask(tab, "Dari", "Housing")
  tab.type("From", "Fri, Mar 5")
  tab.type("Starting at", "11 pm")
  tab.type("Length", length)
  tab.click("Book this time")
  show_day(tab, 4)
  lines: List<Text> = ["{when} | Dari Speaking | Housing | Amina"]
  expect printed(tab).lines == lines
  tab.click("Next day")
  expect printed(tab).lines == if is_on_saturday { lines } else { [] }
}

test "a sheet has what's booked when it's printed, even if the tab slept through a change" {
  tab = with_two_on_wednesday()
  is_by_button = each(true, false)
  expect printed(tab).lines == [amina_at_ten, the_relay]

  cancelling: [Str] = ["Schedule", "Cancel Dari, Wed, Mar 3 at 6:30 pm", "Cancel the visit"]
  theirs = another_tab_saves(tab, other => click_each(other, cancelling), is_heard: false)
  DeviceClock.jump(24h + 7m)
  expect (if is_by_button { printed(tab) } else { on_paper(tab) }) == Paper {
    heading: ["Visits on Wed, Mar 3, 2027", "Printed on Tue, Mar 2, 2027 at 9:07 am"],
    lines: [amina_at_ten],
    foot: ["Housing: 1"],
  }

  expect tab.stored(:local, "desk") == theirs
}

test "a day that passed while the device slept isn't printed, and the next press prints today" {
  tab = open_tab("/#schedule")
  DeviceClock.jump(24h)
  expect printed(tab).heading.is_empty() and tab.has_text(css(".toasts"), "That day has passed")
  expect printed(tab).heading[0] == "Visits on Tue, Mar 2, 2027"
}

test "the browser's Print doesn't give yesterday's sheet, whether the device slept or not" {
  set_time_limit(120s)
  tab = open_tab("/#schedule")
  expect printed(tab).lines.size == 4
  DeviceClock.jump(24h)
  if each(false, true) { wait(1m) }
  paper = by_the_browser(tab)
  expect paper.contains("Who is in, and the visits") and not paper.contains("Visits on Mon, Mar 1")
}

test "the sample isn't printed in place of records that can't be read" {
  tab = with_two_on_wednesday()
  expect printed(tab).lines.size == 2
  tab.store(:local, "desk", "damaged", is_heard: each(true, false))
  if each(true, false) {
    tab.click("Print this day")
    expect tab.has_text(css(".toasts"), "Nothing was printed")
  }

  expect on_paper(tab).heading.is_empty() and tab.stored(:local, "desk") == "damaged"
}

test "a visit that the browser wouldn't save is printed, and stays in the tab" {
  tab = asking_the_three()
  tab.set_storage_full(true)
  tab.click("Book this time")
  show_day(tab, 0)
  expect printed(tab).lines == [amina_at_ten] and steps.column(tab, 4) == ["Amina"]
}

// One helper has 60 visits of a quarter of an hour, from 9 am to midnight.
fn long_day(first_note: Str) -> Desk {
  var desk = Desk(directory_of([person([speaks(arabic)], [:housing], to: 24)]))
  for i in 0..60 {
    request = Request { ..asking_in(arabic), length: 1, note: if i == 0 { first_note } else { "" } }
    _ = desk.book(Booking { request, team: :alone(fixtures.first), start: tick_at(monday, 36 + i) })
  }

  desk
}

test "a long day from a dark phone has every line and the whole note, and nothing of the page" {
  set_time_limit(120s)
  note = each("Lease notes".repeat(28).first_bytes(300), "W".repeat(300))
  tab = with_desk(long_day(note))
  tab.resize(390, 800)
  tab.set_dark_mode(true)
  show_day(tab, 0)
  paper = printed(tab)
  expect paper.lines.size == 60 and paper.foot == ["Housing: 60"]
  expect paper.lines[0] == "9 am to 9:15 am | Arabic Speaking | Housing {note} | Someone"
  expect paper.lines[59].starts_with("11:45 pm to 12 am")

  expect tab.is_visible(css("nav")) and tab.is_visible(css("button"))
  tab.set_printing(true)
  expect not tab.is_visible(css("nav, button, a, input, main"))
  expect not tab.overflows_horizontally(css("html"))
  expect not tab.overflows_horizontally(css(".day-sheet tr:first-child > td:nth-child(3)"))

  // No box clips or scrolls the sheet, so it can run on to more pages.
  foot = tab.bounding_box(css(".day-sheet footer"))
  body = tab.bounding_box(css("body"))
  expect 1600.0 < foot.y + foot.height <= body.y + body.height
}

test "the key or the touch that presses the button doesn't put the sheet away" {
  tab = open_tab("/#schedule")
  how = each("enter", "space", "tap")
  for _ in 0..2 {
    if how == "tap" { tab.tap("Print this day") } else { tab.press_in("Print this day", how) }
    expect on_paper(tab).lines.size == 4
  }
}

const withheld = "This page isn’t printed, because it’s set to show confidential details."

// All the words that the browser's own Print gives.
fn by_the_browser(tab: BrowserTab) -> Text {
  tab.set_printing(true)
  paper = tab.screen().cut('\n').1 else ""
  tab.set_printing(false)
  paper
}

test "with Show confidential details on, the browser's Print gives one line" {
  (screen, heading) = each(("Schedule", "Visits to come"), ("Recruit", "Unmet requests"))
  tab = open_tab("/")
  tab.click(screen)
  page = by_the_browser(tab)
  expect page.contains(heading) and not page.contains(withheld)
  tab.click("Show confidential details")
  expect by_the_browser(tab) == withheld and not tab.is_visible(withheld)
  tab.click("Show confidential details")
  expect by_the_browser(tab) == page
}

test "with Confidential on, the browser's Print gives one line on Find help alone" {
  tab = open_tab("/")
  expect by_the_browser(tab).contains("Who can help?")
  tab.click("A confidential matter")
  expect by_the_browser(tab) == withheld and not tab.is_visible(withheld)
  tab.click("Schedule")
  expect by_the_browser(tab).contains("Visits to come")
}

test "with details shown, Print this day gives the sheet, and any key brings back the one line" {
  tab = open_tab("/#schedule")
  tab.click("Show confidential details")
  expect printed(tab).lines.size == 4 and not by_the_browser(tab).contains(withheld)
  tab.press("shift")
  expect by_the_browser(tab) == withheld
}

// The sample has one confidential visit, and one confidential request that's unmet.
const move_it = "Move Somali, Tomorrow at 4 pm"
const reopen_it = "Search again: Tamil, Sun, Feb 21"
const show_all = "Show confidential details"

test "however a confidential topic and note came to be on the screen, they stay off paper" {
  set_time_limit(240s)

  // Turning Confidential off in the form leaves the saved request marked as it was.
  (note, clicks) = each(
    ("Amina", ["Schedule", show_all][..]),
    ("Amina", ["Schedule", show_all, "Cancel Somali, Tomorrow at 4 pm"][..]),
    ("Amina", ["Schedule", show_all, "Print this day", "Records and backups"][..]),
    ("Amina", ["Schedule", move_it, "Show it"][..]),
    ("Amina", ["Schedule", show_all, move_it, "Confidential"][..]),
    ("Mrs. K.", ["Recruit", show_all][..]),
    ("Mrs. K.", ["Recruit", show_all, "Remove Tamil, Sat, Feb 20"][..]),
    ("Mrs. K.", ["Recruit", show_all, reopen_it, "Let the visitor point to it"][..]),
    ("Mrs. K.", ["Recruit", reopen_it, "Show it", "Helpers", "Find help"][..]),
    ("Mrs. K.", ["Recruit", reopen_it, "Show it", "Confidential"][..]),
  )
  tab = open_tab("/")
  click_each(tab, clicks)
  expect tab.has_text(css("main"), note) or tab.value(css(".finish input")) == note
  expect by_the_browser(tab) == withheld
}
