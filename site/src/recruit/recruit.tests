import test_tabs { BrowserTab, css, open_tab, role, wait }
import ../rules/desk { Desk, Unmet }
import ../rules/fixtures {
  arabic, asking_in, directory_of, english, hindi, person, speaks, tigrinya, urdu,
}
import ../rules/helpers { Topic }
import ../rules/languages { Substitute }
import ../rules/requests { Request }
import ../steps {
  ask, click_each, go_to_recruit, pick_language, ranking, reopened_after, stored_desk,
  visits_and_unmet, with_amina, with_anas_visit_lost, with_desk,
}

with test_tabs

fn unmet_count(tab: BrowserTab) -> Int { tab.count(css(".standing")) }

// Three visitors spoke Rohingya, for which Chittagonian may stand in, and one spoke Chittagonian.
test "the sample's nine unmet requests give this ranking" {
  tab = open_tab("/")
  expect ranking(tab) == [
    "Speaking Chittagonian, 4 requests",
    "Speaking Rohingya, 3 requests",
    "Reading Tamil, 2 requests",
    "Speaking Tibetan, 1 request",
    "Speaking Tamil, 1 request",
    "Reading Urdu, 1 request",
  ]
  expect tab.texts(css(".needs small")).filter(it => it != "")
    == ["3 as a substitute for Rohingya", "1 confidential, so needs approval"]
  expect tab.texts(css(".standing"))[..3]
    == ["Nobody reads Urdu", "Nobody speaks Rohingya", "Not enough helpers are approved"]
  expect unmet_count(tab) == 9 and not tab.screen().contains("Mrs. K.")
}

// Hindi may stand in for English too, but no request needs that.
test "a substitute names each language that it's counted for, once" {
  var listed = directory_of([person([], [:housing])])
  for wanted in [urdu, tigrinya, arabic, english] {
    listed.substitutes.push(Substitute { offered: hindi, wanted, mode: :speaking, at_best: :good })
  }

  var desk = Desk(listed)
  too_hard = Request { ..asking_in(english), needs: :fluent }
  for request in [urdu, hindi, arabic, urdu, tigrinya].map(asking_in) + [too_hard] {
    expect desk.record_unmet(Unmet { request })
  }

  tab = with_desk(desk)
  expect ranking(tab)[0] == "Speaking Hindi, 5 requests"
  expect tab.texts(css(".needs small:not(:empty)"))
    == ["4 as a substitute for Arabic, Tigrinya and Urdu"]
}

test "the bars are as long as their counts" {
  tab = open_tab("/#recruit")
  whole = tab.bounding_boxes(css(".meter"))[0].width
  expect tab.bounding_boxes(css(".own")).map(it => (it.width * 4.0 / whole).round())
    == [1.0, 3.0, 2.0, 1.0, 1.0, 1.0]
  expect (tab.bounding_boxes(css(".borrowed"))[0].width * 4.0 / whole).round() == 3.0
}

test "a recorded request counts once, however often it's searched for again" {
  tab = open_tab("/")
  ask(tab, "Tibetan", "Housing")
  tab.click("Record as unmet")
  expect ranking(tab).has("Speaking Tibetan, 2 requests")
  tab.click("Search again: Tibetan, Today")
  tab.click("Record as unmet")
  expect ranking(tab).has("Speaking Tibetan, 2 requests") and unmet_count(tab) == 10
}

test "once a skill is gained it leaves the list, and its request can be booked" {
  tab = open_tab("/#helpers")
  tab.click("Edit Rohan Mehta")
  pick_language(tab, "Add a language", "Urdu")
  tab.type("Reading Urdu", "Reading: good")
  tab.click("Save")
  expect not ranking(tab).has("Reading Urdu, 1 request")
  expect tab.texts(css(".standing"))[0] == "Can be booked: Today at 9 am"

  tab.click("Search again: Urdu, Sun, Feb 28")
  expect tab.value("Visitor’s name or a note") == "Citizenship form"
  tab.click("Book this time")
  tab.click("Recruit")
  expect unmet_count(tab) == 8
}

test "a reopened request stays confidential, and isn't replaced by the next visitor's" {
  tab = open_tab("/#recruit")
  tab.click("Search again: Tamil, Sun, Feb 21")
  tab.click("Show it")
  expect tab.is_checked("Confidential") and tab.is_visible("Not enough helpers are approved")
  ask(tab, "Arabic", "Housing")
  expect tab.value("Visitor’s name or a note") == ""
  tab.click("Book this time")
  tab.click("Recruit")
  expect unmet_count(tab) == 9
}

test "a visit that fell through says to tell the visitor, and when it could be instead" {
  tab = with_anas_visit_lost()
  expect tab.texts(css(".to-tell")) == ["1"]
  go_to_recruit(tab)
  expect tab.texts(css(".lost")) == ["Was booked for Today at 10 am. Tell the visitor."]
  expect tab.texts(css(".standing"))[0] == "Can be booked: Tomorrow at 12 pm"
}

test "a removed request stops counting, until that's undone" {
  tab = open_tab("/#recruit")
  tab.click("Remove Tamil, Sat, Feb 20")
  expect ranking(tab).has("Reading Tamil, 1 request")
  tab.click(role(:button, "Undo"))
  expect ranking(tab).has("Reading Tamil, 2 requests")
}

test "undoing a removal brings back the reminder to tell the visitor" {
  tab = with_anas_visit_lost()
  go_to_recruit(tab)
  tab.click("Remove Spanish, Today")
  expect tab.count(css(".lost")) == 0
  tab.click(role(:button, "Undo"))
  expect tab.texts(css(".lost")) == ["Was booked for Today at 10 am. Tell the visitor."]
}

test "Undo doesn't bring back a request whose language has been removed since" {
  tab = open_tab("/#recruit")
  click_each(tab, ["Remove Tibetan, Wed, Feb 17", "Languages"])
  tab.type("Search languages", "tibetan")
  wait(1s)
  click_each(tab, ["Edit Tibetan", "Remove language", role(:button, "Undo")])
  expect tab.is_visible("The request wasn’t recorded, because its language was removed or changed.")
  expect visits_and_unmet(tab) == (6, 8)
}

test "a confidential request's topic and note can't be seen or searched for until they're revealed" {
  tab = open_tab("/#recruit")
  expect not tab.screen().contains("Mrs. K.") and not tab.screen().contains("Legal referrals")
  tab.type("Search requests", "mrs")
  wait(1s)
  expect unmet_count(tab) == 0

  tab.click("Show confidential details")
  expect unmet_count(tab) == 1
  expect tab.screen().contains("Mrs. K.") and tab.screen().contains("Legal referrals")
}

test "a skill that the branch has, but not on the day, says that hours are what's lacking" {
  tab = open_tab("/")
  ask(tab, "Ukrainian", "Settling in Canada")
  tab.type("Until", "Today")
  tab.click("Record as unmet")
  expect ranking(tab).last() == "Speaking Ukrainian, 1 request"
  expect tab.texts(css(".needs small")).last() == "1 where only more hours were needed"
}

test "searching again in vain keeps the reminder to tell the visitor" {
  tab = open_tab("/")
  tab.click("Book this time")
  tab.click("Helpers")
  click_each(tab, ["Edit Selam Tesfay", "Remove helper", "Remove", "Change it anyway"])

  go_to_recruit(tab)
  tab.click("Search again: Tigrinya, Today")
  tab.click("Record as unmet")
  expect tab.texts(css(".to-tell")) == ["1"]
  go_to_recruit(tab)
  expect tab.texts(css(".lost")) == ["Was booked for Today at 1 pm. Tell the visitor."]
}

// Only Farah speaks Turkish, and two visits in Farsi take up all four of her hours today.
fn with_crowded_out_request() -> BrowserTab {
  tab = open_tab("/")
  for (language, topic, button) in [
    ("Farsi", "Health services", "Book this time"),
    ("Farsi", "Health services", "Book this time"),
    ("Turkish", "Children and school", "Record as unmet"),
  ] {
    ask(tab, language, topic)
    tab.type("Until", "Today")
    tab.type("Length", "2 hours")
    tab.click(button)
  }

  expect ranking(tab).has("Speaking Turkish, 1 request")
  tab
}

test "a request that found its helper booked still counts once those visits are erased" {
  tab = reopened_after(with_crowded_out_request(), 29, "/")
  tab.click("Yes, the date is right")
  expect not stored_desk(tab).bookings.any((_, it) => it.request.length == 8)
  expect ranking(tab).has("Speaking Turkish, 1 request")
  expect tab.texts(css(".standing"))[0] == "Nobody is free in time"
}

test "a request that found its helper booked still counts once an edit erases those visits" {
  tab = reopened_after(with_crowded_out_request(), 1, "/#helpers")
  click_each(tab, ["Edit Farah Ahmadi", "Health services", "Save"])
  expect not stored_desk(tab).bookings.any((_, it) => it.request.length == 8)
  expect ranking(tab).has("Speaking Turkish, 1 request")
}

test "the times of erased visits are kept only for as long as a request for those days" {
  tab = reopened_after(with_crowded_out_request(), 29, "/#recruit")
  tab.click("Yes, the date is right")

  // These are all of that day's visits.
  desk = stored_desk(tab)
  expect desk.busy_times.map(it => desk.directory.helper_name(it.team.adviser())) == [
    "Lucía Ferreira", "Mei-Ling Chan", "Omar Haddad", "Rohan Mehta", "Farah Ahmadi", "Farah Ahmadi",
  ]

  // Two of the sample's requests had that Monday among their days too.
  for request in ["Turkish, Mon, Mar 1", "Urdu, Sun, Feb 28", "Rohingya, Fri, Feb 26"] {
    expect stored_desk(tab).busy_times.size == 6
    tab.click("Remove {request}")
    tab.reload()
  }

  expect stored_desk(tab).busy_times.is_empty()
}

// Amina speaks Dari, but doesn't handle legal referrals. The confidential request is the later one.
fn with_two_legal_requests() -> BrowserTab {
  tab = with_amina()
  ask(tab, "Dari", "Legal referrals")
  tab.click("Record as unmet")
  ask(tab, "Dari", "Legal referrals")
  tab.type("From", "Tomorrow")
  tab.click("Confidential")
  tab.type("Visitor’s name or a note", "Eviction")
  tab.click("Record as unmet")
  tab.click("Recruit")
  tab
}

test "the ranking's topics leave out confidential requests until they're revealed" {
  tab = with_two_legal_requests()
  expect tab.texts(css(".needs :is(strong, small:not(:empty), .count)"))
    == ["Topic: Legal referrals", "1 request"]
  expect tab.has_text(css(".left-out"), "1 confidential request is left out")

  tab.click("Show confidential details")
  expect tab.texts(css(".needs :is(strong, small, .count)"))
    == ["Topic: Legal referrals", "1 confidential, so needs approval", "2 requests"]
  expect tab.count(css(".left-out")) == 0

  tab.click("Show confidential details")
  tab.click("Remove Dari, Today")
  expect not tab.has_text(css("main"), "Legal referrals")
  expect not tab.has_text(css("main"), "Nothing to recruit for")
  expect tab.has_text(css(".left-out"), "1 confidential request is left out")
}

test "Search again asks before it shows a covered request, and declining changes nothing" {
  tab = with_two_legal_requests()
  tab.click("Find help")
  ask(tab, "Kurdish", "Housing")
  tab.click("Recruit")
  tab.click("Search again: Dari, Tomorrow")
  expect not tab.has_text(css("dialog"), "Legal") and not tab.has_text(css("dialog"), "Eviction")
  tab.click("Keep it covered")
  expect tab.address() == "/#recruit" and unmet_count(tab) == 2
  for screen in ["Recruit", "Schedule", "Find help"] {
    tab.click(screen)
    expect not tab.screen().contains("Eviction")
  }

  expect tab.value("Visitor’s language") == "Kurdish"
  tab.click("Recruit")
  tab.click("Search again: Dari, Tomorrow")
  tab.click("Show it")
  expect tab.screen().contains("Eviction")
}

test "Search again doesn't ask about a request that's already revealed" {
  tab = with_two_legal_requests()
  tab.click("Show confidential details")
  tab.click("Search again: Dari, Tomorrow")
  expect tab.value("Visitor’s name or a note") == "Eviction"
}

// The only helper speaks Arabic, and handles housing, which is the first of these.
const few_topics: List<Topic> = [:housing, :legal, :health]

type TopicNumber = Int where 0 <= it < 3
data Asked { is_in_arabic: Bool, topic: TopicNumber, is_confidential: Bool }
type FewAsked = List<Asked> where it.size <= 6

fn recruit_for(asked: [Asked], browser: Str) -> BrowserTab {
  var desk = Desk(directory_of([person([speaks(arabic)], [:housing])]))
  for it in asked {
    request = Request {
      ..asking_in(if it.is_in_arabic { arabic } else { urdu }),
      topic: few_topics[it.topic],
      is_confidential: it.is_confidential,
      note: if it.is_confidential { "Eviction" } else { "" },
    }

    expect desk.record_unmet(Unmet { request })
  }

  tab = with_desk(desk, browser: browser)
  tab.click("Recruit")
  tab
}

// Each row's skill, remarks and count, without its place.
fn rows_about(tab: BrowserTab, kind: Str) -> List<(Text, Text)> {
  (skills, counts) = (tab.texts(css(".needs .two-lines")), tab.texts(css(".needs .count")))
  List.filled_by(skills.size, i => (skills[i], counts[i])).filter(it => it.0.starts_with(kind))
}

test "a covered request adds only to the ranking's languages" (asked: FewAsked) {
  set_time_limit(180s)
  tab = recruit_for(asked, "all")
  open = asked.filter(it => not it.is_confidential)
  expect rows_about(tab, "Topic") == rows_about(recruit_for(open, "open"), "Topic")
  expect not tab.has_text(css("body"), "Eviction")
  for i, topic in few_topics {
    expect tab.has_text(css("body"), topic.label) == open.any(it => it.topic == i)
  }

  left_out = asked.count(it => it.is_confidential and it.topic > 0)
  expect tab.texts(css(".left-out")).map(it => it.cut(' ').0.to_int())
    == if left_out > 0 { [some(left_out)] } else { [] }

  languages = rows_about(tab, "Speaking")
  tab.click("Show confidential details")
  expect rows_about(tab, "Speaking") == languages
}

const kurdish_and_housing: List<Text> = ["Speaking Kurdish, 1 request", "Topic: Housing, 1 request"]

// Amina couldn't have helped in Kurdish, but with her hour booked, Housing was lacking too.
fn with_both_skills_lacking() -> BrowserTab {
  tab = with_amina()
  ask(tab, "Dari", "Housing")
  tab.type("Length", "1 hour")
  tab.click("Book this time")
  ask(tab, "Kurdish", "Housing")
  tab.type("Until", "Today")
  tab.click("Record as unmet")
  expect ranking(tab) == kurdish_and_housing
  tab
}

test "a request that lacked two skills counts for both after the visit in its way is erased" {
  set_time_limit(180s)
  with_both_skills_lacking().close()
  for day in 2..=31 {
    wait(24h)
    tab = open_tab("/")
    expect ranking(tab) == kurdish_and_housing
    expect stored_desk(tab).bookings.is_empty() == (day >= 30)
    tab.close()
  }
}

test "a request that lacked two skills counts for both after an edit erases the visit in its way" {
  tab = reopened_after(with_both_skills_lacking(), 1, "/#helpers")
  tab.click("Edit Amina")
  tab.type("Speaking Dari", "Speaking: basic")
  tab.click("Save")
  expect stored_desk(tab).bookings.is_empty() and ranking(tab) == kurdish_and_housing
}

test "Undo brings back both of a request's counts, though visits were erased in between" {
  with_both_skills_lacking().close()

  // It's five seconds before the visit is due to be erased, or a day after that.
  wait(28 * 24h + 15h - 5s)
  open_tab("/").close()
  is_erased_already = each(true, false)
  if is_erased_already { wait(24h) }
  tab = open_tab("/#recruit")
  tab.click("Remove Kurdish, Mon, Mar 1")
  wait(6s)
  expect stored_desk(tab).bookings.is_empty() and stored_desk(tab).busy_times.is_empty()

  tab.click(role(:button, "Undo"))
  expect ranking(tab) == kurdish_and_housing
}
