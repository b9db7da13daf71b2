import test_tabs { BrowserTab, css, open_tab, wait }
import ../state/clock { DeviceClock }
import ../steps { JumpingClock, ask, asking_the_three, click_each }

with test_tabs, DeviceClock = JumpingClock {}

fn on_a_phone() -> BrowserTab {
  tab = asking_the_three()
  tab.resize(360, 640)
  tab
}

fn headline(tab: BrowserTab) -> List<Text> { tab.texts(css(".headline strong")) }

test "on a phone, the headline says what the answer does" {
  tab = on_a_phone()
  expect headline(tab) == ["Today at 10 am"]
  tab.click("Weekends")
  expect headline(tab) == ["Nobody can help in the visitor’s hours"]
  tab.click("Evenings")
  expect tab.texts(css(".headline :is(strong, small)"))
    == ["Wed, Mar 3 at 6:30 pm", "With Bashir and Carol"]
  tab.click("Other hours")
  expect headline(tab) == ["A stretch of hours has no weekday"]
  expect not tab.overflows_horizontally(css("html"))

  tab.resize(1360, 860)
  expect headline(tab).is_empty()
}

test "the headline and the answer agree that days which have passed come before a flaw" {
  tab = open_tab("/")
  tab.resize(360, 640)
  tab.click("New request")
  expect tab.texts(css(".headline .lines")) == ["Choose a language for an answer"]

  ask(tab, "Spanish", "Government forms")
  tab.type("Until", "Today")
  tab.click("Other hours")
  expect headline(tab) == ["A stretch of hours has no weekday"]
  expect tab.texts(css(".answer h2")) == headline(tab)

  DeviceClock.jump(24h)
  wait(1m)
  expect headline(tab) == ["The visitor’s days have passed"]
  expect tab.texts(css(".answer h2")) == headline(tab)
}

test "the headline stays in view without covering the field in use, and leads to the answer" {
  tab = on_a_phone()
  click_each(tab, ["Evenings", "Weekends"])
  bar = tab.bounding_box(css(".shell > header"))
  for field in ["Confidential", "Stretch 1 from", "Until", "Topic", "Visitor’s language"] {
    tab.focus(field)
    strip = tab.bounding_box(css(".headline"))
    expect bar.y + bar.height <= strip.y
      and strip.y + strip.height <= tab.bounding_box(field).y < 640.0
  }

  tab.click(css(".headline"))
  expect bar.height <= tab.bounding_box(css(".found h2")).y < 200.0
}
