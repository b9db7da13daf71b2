import ./fixtures { asking_in, monday, urdu }

test "a request that's searched for again keeps its remaining days, or gets a new week" {
  earlier = Request { ..asking_in(urdu), mode: :reading, days: 3, note: "A lease" }
  tuesday = Now { day: monday + 1, minute: 10 * 60 + 1 }
  expect draft_from(earlier, tuesday).request(tuesday)
    == Request { ..earlier, first_day: monday + 1, not_before: 41, days: 2 }

  friday = Now { day: monday + 4, minute: 9 * 60 }
  expect draft_from(earlier, friday).request(friday)
    == Request { ..earlier, first_day: monday + 4, not_before: 36, days: 7 }
}
