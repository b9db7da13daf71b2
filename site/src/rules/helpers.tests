import ./ticks { tick_at }

const monday = 4
const tamil = LanguageId(1)

fn priya() -> Helper {
  Helper {
    name: "Priya",
    role: :staff,
    is_approved: false,
    abilities: [Ability { language: tamil, mode: :speaking, level: :good }],
    topics: [],
    shifts: [
      Shift { weekday: :monday, from: 40, to: 48 },
      Shift { weekday: :monday, from: 36, to: 40 },
      Shift { weekday: :monday, from: 49, to: 52 },
    ],
    absences: [Absence { first: monday + 7, last: monday + 14 }],
  }
}

fn is_on_duty(day: Int, from: Int, to: Int) -> Bool {
  priya().is_on_duty_throughout(tick_at(day, from), tick_at(day, to))
}

test "an ability counts at its level and below, and only in its own mode" {
  expect Level.all.filter(level => priya().can(tamil, :speaking, level)) == [:basic, :good]
  expect not priya().can(tamil, :reading, :basic)
}

test "a visit may run across adjoining shifts, but not over a break or past the end" {
  expect is_on_duty(monday, 36, 48)
  expect not is_on_duty(monday, 35, 37)
  expect not is_on_duty(monday, 47, 50)
  expect not is_on_duty(monday, 51, 53)
  expect not is_on_duty(monday + 1, 36, 37)
}

test "an absence includes its first and last days" {
  expect [0, 7, 14, 21].map(later => is_on_duty(monday + later, 36, 37))
    == [true, false, false, true]
}

test "overlapping shifts add nothing to the week" {
  var person = priya()
  person.shifts.push(Shift { weekday: :monday, from: 38, to: 42 })
  person.shifts.push(Shift { weekday: :friday, from: 38, to: 42 })
  expect person.weekly_ticks() == 15 + 4
}
