// Records as the page saved them before requests had hours.
import test_tabs { css, open_blank_tab }
import ../steps { ask, offered, ranking, restore_file, stored_desk }

with test_tabs

const saved_before_hours = `{"desk":{"directory":{"languages":[`
  + `[1,{"name":"Dari","own_name":"","is_signed":false}],`
  + `[2,{"name":"English","own_name":"","is_signed":false}]],`
  + `"helpers":[[3,{"name":"Amina","role":"staff","is_approved":true,`
  + `"abilities":[{"language":1,"mode":"speaking","level":"fluent"}],"topics":["housing"],`
  + `"shifts":[{"weekday":"monday","from":40,"to":56}],"absences":[]}]],`
  + `"substitutes":[],"last_id":3},`
  + `"bookings":[[1,{"request":{"language":1,"mode":"speaking","topic":"housing","needs":"good",`
  + `"is_confidential":false,"length":8,"first_day":20878,"not_before":36,"days":7,"note":""},`
  + `"team":{"alone":3},"start":2004328}]],`
  + `"unmet":[[2,{"request":{"language":2,"mode":"speaking","topic":"housing","needs":"good",`
  + `"is_confidential":false,"length":2,"first_day":20878,"not_before":36,"days":2,"note":""}}]],`
  + `"last_id":2,"busy_times":[]},"is_sample":false}`

test "older records and backups open with no hours, and give the same offers and counts" {
  tab = open_blank_tab()
  is_backup = each(false, true)
  if not is_backup { tab.store(:local, "desk", saved_before_hours) }
  tab.visit("/")
  if is_backup {
    restore_file(tab, saved_before_hours)
    tab.click("Erase and continue")
  }

  ask(tab, "Dari", "Housing")
  expect offered(tab) == ["Today at 12 pm"]
  expect ranking(tab) == ["Speaking English, 1 request"]
  expect tab.texts(css(".standing")) == ["Nobody speaks English"]

  desk = stored_desk(tab)
  expect desk.bookings.values().map(it => it.request.hours.size) == [0]
  expect desk.unmet.values().map(it => it.request.hours.size) == [0]
}
