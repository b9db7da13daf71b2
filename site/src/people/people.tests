import test_tabs { css, open_tab, wait }

with test_tabs

test "a search by language finds everyone who has it" {
  tab = open_tab("/#helpers")
  expect tab.count(css("tbody tr")) == 14
  tab.type("Search helpers", "polish")
  wait(1s)
  expect tab.texts(css(".name strong")) == ["Oksana Melnyk", "Piotr Nowak"]
  expect tab.texts(css(".topics"))
    == ["Settling in Canada", "Computers and printing, Jobs and résumés, Housing"]
  expect tab.texts(css(".week + small")) == ["8 hours", "9 hours"]
  expect tab.count(css(".approved")) == 1
}

test "a row shows each ability apart, and the days worked" {
  tab = open_tab("/#helpers")
  tab.type("Search helpers", "priya")
  wait(1s)
  expect tab.count(css(".abilities [role=img]")) == 3
  for label in [
    "Speaking Tamil: Fluent",
    "Speaking English: Fluent",
    "Reading English: Fluent",
    "Thursday: 3 pm to 7 pm",
    "Friday: off",
  ] {
    expect tab.count(css("[aria-label='{label}']")) == 1
  }

  expect tab.texts(css(".week .works")) == ["M", "T", "S"]
}
