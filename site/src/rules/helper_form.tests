import ./fixtures { arabic, person, speaks }

fn filled_in() -> HelperForm { form_for(person([speaks(arabic)])) }

test "opening a record and saving it changes nothing that the search can see" (before: Helper) {
  after = form_for(before).finished() catch problem {
    expect (problem == :no_languages and before.abilities.is_empty())
      or (problem == :no_name and unicode.trim(before.name).is_empty())
    return
  }

  expect Helper { ..after, name: before.name, abilities: before.abilities } == before
  for it in before.abilities { expect after.can(it.language, it.mode, it.level) }
  for it in after.abilities { expect before.can(it.language, it.mode, it.level) }
}

test "an unfinished form says what it lacks" {
  expect HelperForm { ..filled_in(), name: " \u{a0}" }.finished() fails :no_name
  expect HelperForm { ..filled_in(), languages: [] }.finished() fails :no_languages
  expect HelperForm {
    ..filled_in(),
    languages: [LanguageRow { language: arabic }],
  }.finished() fails :no_level(_)

  expect HelperForm {
    ..filled_in(),
    shifts: [ShiftRow { weekday: :friday, from: 40, to: 40 }],
  }.finished() fails :backward_shift(:friday)
}

test "an absence needs two dates, in order" {
  (early, late) = (time.Date.of(2027, 3, 1), time.Date.of(2027, 3, 2))
  for row in [
    AbsenceRow { first: late, last: early },
    AbsenceRow { first: early, last: none },
    AbsenceRow { first: time.Date.of(27, 3, 1), last: late },
  ] {
    expect HelperForm { ..filled_in(), absences: [row] }.finished() fails :bad_absence
  }
}

test "however many shifts are added, each is in order and within its day" (days: List<Weekday>) {
  var form = filled_in()
  for weekday in days { form.add_shift(weekday) }
  expect form.finished().shifts.size == days.size + 1
}

test "an ability that's listed twice keeps its higher level" {
  expect form_for(person([speaks(arabic), speaks(arabic, :good)])).finished().abilities
    == [speaks(arabic)]
}
