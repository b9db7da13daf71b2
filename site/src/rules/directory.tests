import ./fixtures {
  arabic, asking_in, directory_of, english, first, hindi, person, reads, second, speaks, tigrinya,
  urdu,
}

fn rating(listed: Directory, request: Request, team: Team) -> Level? {
  listed.chain(request, team).map(chain => chain.rating())
}

test "speaking a language doesn't imply reading it, nor reading imply speaking" {
  listed = directory_of([person([speaks(arabic), reads(urdu)], [:housing])])
  expect rating(listed, asking_in(arabic), :alone(first)) == :fluent
  expect rating(listed, Request { ..asking_in(arabic), mode: :reading }, :alone(first)) is none
  expect rating(listed, asking_in(urdu), :alone(first)) is none
}

test "a substitute holds only as recorded: one way, in one mode, and up to its level" {
  var listed = directory_of([
    person([speaks(hindi), reads(hindi)], [:housing]),
    person([speaks(urdu)], [:housing]),
  ])
  expect rating(listed, asking_in(urdu), :alone(first)) is none

  listed.substitutes.push(Substitute {
    offered: hindi,
    wanted: urdu,
    mode: :speaking,
    at_best: :good,
  })

  expect rating(listed, asking_in(urdu), :alone(first)) == :good
  expect rating(listed, Request { ..asking_in(urdu), mode: :reading }, :alone(first)) is none
  expect rating(listed, asking_in(hindi), :alone(second)) is none
}

test "one substitute doesn't lead to another" {
  var listed = directory_of([person([speaks(hindi)], [:housing])])
  listed.substitutes = [
    Substitute { offered: hindi, wanted: urdu, mode: :speaking, at_best: :fluent },
    Substitute { offered: urdu, wanted: arabic, mode: :speaking, at_best: :fluent },
  ]
  expect rating(listed, asking_in(arabic), :alone(first)) is none
}

test "a relay is rated by the weakest of its three abilities" (a: Level, b: Level, c: Level) {
  listed = directory_of([
    person([speaks(tigrinya, a), speaks(arabic, b)]),
    person([speaks(arabic, c)], [:housing]),
  ])
  expect rating(listed, asking_in(tigrinya), :relay(first, second))
    == [a, b, c].min_by(it => it.rank)
}

test "a relay goes through the best language in common, and never one that's only read" {
  interpreter = person([speaks(english, :basic), reads(hindi), speaks(arabic, :good)])
  adviser = person([speaks(english), reads(hindi), speaks(arabic)])
  expect link_between(interpreter, adviser)
    == Link { language: arabic, mode: :speaking, level: :good }
  expect link_between(person([reads(hindi)]), adviser) is none
}

test "a confidential relay needs both helpers approved" (is_first: Bool, is_second: Bool) {
  listed = directory_of([
    Helper { ..person([speaks(tigrinya), speaks(arabic)]), is_approved: is_first },
    Helper { ..person([speaks(arabic)], [:housing]), is_approved: is_second },
  ])
  request = Request { ..asking_in(tigrinya), is_confidential: true }
  expect (listed.chain(request, :relay(first, second)) is not none) == (is_first and is_second)
}

test "a directory can't be read if its next id belongs to a language or a helper" {
  var with_language = Directory()
  with_language.add_language(Language { name: "Tamil" })
  for listed in [with_language, directory_of([person([])])] {
    text = json.encode(listed)
    expect json.try_decode<Directory>(text) == listed
    too_low = text.replace("\"last_id\":{listed.last_id}", "\"last_id\":{listed.last_id - 1}")
    expect json.try_decode<Directory>(too_low) is none
  }
}

test "a newcomer doesn't get the id of someone who has left" {
  var listed = directory_of([person([])])
  listed.remove_helper(first)
  expect listed.add_helper(person([])) == second
}
