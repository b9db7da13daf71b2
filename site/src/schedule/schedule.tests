import test_tabs { BrowserTab, css, open_tab, wait }
import ../steps { column, offered }

with test_tabs

fn lanes(tab: BrowserTab) -> List<Text> { tab.texts(css(".who")) }

test "a day lists those on duty in the order that they arrive" {
  tab = open_tab("/")
  tab.click("Schedule")
  tab.click("Previous day")
  expect tab.texts(css(".day h2")) == ["Sun, Feb 28"]
  expect lanes(tab) == ["Farah Ahmadi", "Joy Santos", "Mei-Ling Chan", "Piotr Nowak"]

  for _ in 0..3 { tab.click("Next day") }
  expect lanes(tab) == [
    "Daniel Roy", "Margaret Okafor", "Mei-Ling Chan", "Oksana Melnyk", "Joy Santos", "Omar Haddad",
    "Piotr Nowak", "Selam Tesfay",
  ]
  tab.back()
  expect tab.is_visible("Who can help?")
}

test "visits are listed soonest first, until they're over" {
  tab = open_tab("/#schedule")
  expect tab.texts(css("tbody strong")) == [
    "Today at 10 am", "Today at 12 pm", "Today at 2 pm", "Today at 3 pm", "Tomorrow at 1 pm",
    "Tomorrow at 4 pm",
  ]
  expect column(tab, 4) == [
    "Lucía Ferreira",
    "Omar Haddad",
    "Mei-Ling Chan",
    "Rohan Mehta",
    "Chantal Gagnon and Daniel Roy",
    "Hodan Warsame and Daniel Roy",
  ]
  expect column(tab, 5) == ["Fluent", "Fluent", "Fluent", "Fluent", "Good", "Good"]
  wait(119m)
  expect column(tab, 4).size == 6
  wait(2m)
  expect column(tab, 4).size == 5
}

test "a confidential visit's note can't be seen or searched for until it's revealed" {
  tab = open_tab("/#schedule")
  expect not tab.screen().contains("Amina") and not tab.screen().contains("Health services")
  tab.type("Search visits", "amina")
  wait(1s)
  expect tab.count(css("tbody strong")) == 0

  tab.click("Show confidential details")
  expect tab.texts(css("tbody strong")) == ["Tomorrow at 4 pm"]
  expect tab.screen().contains("Amina") and tab.screen().contains("Health services")

  tab.click("Find help")
  tab.click("Schedule")
  expect not tab.screen().contains("Amina")
}

test "cancelling a visit asks first, and frees its time" {
  tab = open_tab("/#schedule")
  tab.click("Cancel Arabic, Today at 12 pm")
  tab.click("Keep it")
  expect column(tab, 4).size == 6
  tab.click("Cancel Arabic, Today at 12 pm")
  tab.click("Cancel the visit")
  expect tab.texts(css("tbody strong"))
    == ["Today at 10 am", "Today at 2 pm", "Today at 3 pm", "Tomorrow at 1 pm", "Tomorrow at 4 pm"]
  tab.click("Find help")
  expect offered(tab) == ["Today at 12 pm"]
}

test "a visit is erased four weeks after its day" {
  tab = open_tab("/")
  tab.type("Visitor’s name or a note", "Mr. Berhane")
  tab.click("Book this time")
  tab.close()

  wait(28 * 24h)
  later = open_tab("/")
  expect (later.stored(:local, "desk") else "").contains("Mr. Berhane")
  later.close()

  wait(24h)
  expect not (open_tab("/").stored(:local, "desk") else "Mr. Berhane").contains("Mr. Berhane")
}
