import test_tabs { css, open_tab, role, wait }
import ../steps { add_hours, asking_the_three }

with test_tabs

fn bar(lane: Str, label: Str) -> Text {
  css(".lane[aria-label='{lane}'] .bar[aria-label='{label}']")
}

test "a relay's timeline shows each helper's day, and when they're free together" {
  tab = open_tab("/")
  for (lane, label) in [
    ("Selam Tesfay", "On duty, 10 am to 2 pm"),
    ("Omar Haddad", "On duty, 12 pm to 8 pm"),
    ("Omar Haddad", "Booked, 12 pm to 1 pm, Arabic"),
    ("Both free", "Both free, 1 pm to 2 pm"),
  ] {
    expect tab.count(bar(lane, label)) == 1
  }

  expect tab.count(css(".bar[aria-label='This visit, 1 pm to 1:30 pm']")) == 3
  expect tab.count(css(".bar")) == 7
}

// The day that's shown runs for the eleven hours from 9 am to 8 pm.
test "a bar is drawn under its own hours" {
  tab = open_tab("/")
  tab.resize(1360, 860)
  track = tab.bounding_box(css(".lane[aria-label='Selam Tesfay'] .track"))
  shift = tab.bounding_box(bar("Selam Tesfay", "On duty, 10 am to 2 pm"))
  expect (shift.x - (track.x + track.width / 11.0)).abs() < 1.0
  expect (shift.width - track.width * 4.0 / 11.0).abs() < 1.0
  expect (tab.bounding_box(css(".axis span", text: "10 am")).x - shift.x).abs() < 1.0
}

test "the line for the present follows the clock" {
  tab = open_tab("/")
  wait(90m)
  tab.resize(1360, 860)
  track = tab.bounding_box(css(".lane[aria-label='Selam Tesfay'] .track"))
  line = tab.bounding_box(css(".lane[aria-label='Selam Tesfay'] .now"))
  expect (line.x - (track.x + track.width * 1.5 / 11.0)).abs() < 1.0
}

test "another day shows its own visits, a relay's on both rows, and no line for the present" {
  tab = open_tab("/#schedule")
  tab.click("Next day")
  expect tab.count(css(".bar.taken")) == 4 and tab.count(css(".track .now")) == 0
  for lane in ["Chantal Gagnon", "Daniel Roy"] {
    expect tab.count(bar(lane, "Booked, 1 pm to 2 pm, LSQ")) == 1
  }
}

test "the keyboard can find out when a visit was, once it has left the list" {
  tab = open_tab("/#schedule")
  wait(2h + 1m)
  tab.press_in("Next day", "tab")
  wait(1s)
  expect tab.texts(role(:tooltip)) == ["Booked, 10 am to 11 am, Spanish"]
}

// Amina's day is shown from 9 am to 5 pm, and the first hour of the evening is added.
test "the visitor's hours have a row, where those that touch are one bar, cut off at the edge" {
  tab = asking_the_three()
  tab.resize(1360, 860)
  expect tab.texts(css(".who")) == ["Amina"]
  tab.click("Evenings")
  add_hours(tab, [:friday], "12 pm", "1 pm")
  add_hours(tab, [:friday], "1 pm", "1:30 pm")
  expect tab.texts(css(".who")) == ["Visitor", "Amina"] and tab.count(css(".bar.visitor")) == 2

  track = tab.bounding_box(css(".lane[aria-label='Visitor'] .track"))
  for (times, from, length) in [("12 pm to 1:30 pm", 3.0, 1.5), ("5 pm to 12 am", 8.0, 1.0)] {
    drawn = tab.bounding_box(bar("Visitor", "Visitor’s hours, {times}"))
    expect (drawn.x - (track.x + track.width * from / 9.0)).abs() < 1.0
    expect (drawn.width - track.width * length / 9.0).abs() < 1.0
  }
}
