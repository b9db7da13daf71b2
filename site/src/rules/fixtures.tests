// Short ways to build the people and requests that the rules' tests use.
import ./directory { Directory }
import ./helpers { Helper, HelperId, Shift, Topic }
import ./hours { Stretch }
import ./languages { Ability, Language, LanguageId, Level }
import ./requests { Request }
import ./ticks { Weekday }

pub const english = LanguageId(1)
pub const arabic = LanguageId(2)
pub const tigrinya = LanguageId(3)
pub const hindi = LanguageId(4)
pub const urdu = LanguageId(5)

pub const first = HelperId(6)
pub const second = HelperId(7)
pub const third = HelperId(8)

// 1 March 2027.
pub const monday = 20_878

pub fn speaks(language: LanguageId, level: Level = :fluent) -> Ability {
  Ability { language, mode: :speaking, level }
}

pub fn reads(language: LanguageId) -> Ability {
  Ability { language, mode: :reading, level: :fluent }
}

// An approved helper who works on Mondays, between two whole hours.
pub fn person(abilities: [Ability], topics: [Topic] = [], from: Int = 9, to: Int = 17) -> Helper {
  Helper {
    name: "Someone",
    role: :staff,
    is_approved: true,
    abilities,
    topics,
    shifts: [Shift { weekday: :monday, from: from * 4, to: to * 4 }],
  }
}

// It has the five languages above, and then the helpers are numbered from `first`.
pub fn directory_of(people: [Helper]) -> Directory {
  var listed = Directory()
  for name in ["English", "Arabic", "Tigrinya", "Hindi", "Urdu"] {
    listed.add_language(Language { name })
  }

  for one in people { listed.add_helper(one) }
  listed
}

// A stretch between two times of day, which are given in hours.
pub fn stretch(weekdays: [Weekday], from: F64, to: F64) -> Stretch {
  Stretch {
    weekdays,
    from: (from * 4.0).to_int() else panic("not a time"),
    to: (to * 4.0).to_int() else panic("not a time"),
  }
}

// Half an hour of talk about housing, at any time on Monday.
pub fn asking_in(language: LanguageId) -> Request {
  Request {
    language,
    mode: :speaking,
    topic: :housing,
    needs: :basic,
    is_confidential: false,
    length: 2,
    first_day: monday,
    not_before: 0,
    days: 1,
  }
}
