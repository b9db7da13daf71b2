// The request that's being taken, as time goes by.
import test_tabs { css }
import ../steps { JumpingClock, ask, offered, stored_desk, with_amina }
import ./clock { DeviceClock }

with test_tabs, DeviceClock = JumpingClock {}

test "a time that passed while the device slept isn't booked" {
  (sleep, next) = each((61m, "Today at 10:15 am"), (80m, "Today at 10:30 am"))
  tab = with_amina()
  ask(tab, "Dari", "Housing")
  DeviceClock.jump(sleep)
  expect offered(tab) == ["Today at 10 am"]

  tab.click("Book this time")
  expect stored_desk(tab).bookings.is_empty()
  expect tab.has_text(css(".toasts"), "That time has passed.")
  expect offered(tab) == [next]
}

test "a time can still be booked in the minute that it starts" {
  tab = with_amina()
  ask(tab, "Dari", "Housing")
  DeviceClock.jump(60m)
  tab.click("Book this time")
  expect tab.texts(css(".booked h2")) == ["Booked: Today at 10 am"]
}
