// A helper's record as it's being edited, when it may be unfinished or wrong.
import time
import unicode
import ./brief
import ./helpers { Absence, Helper, Role, Shift, Topic }
import ./languages { Ability, LanguageId, Level, Mode, Name }
import ./ticks { Day, TimeOfDay, Weekday, ticks_per_day, ticks_per_hour }

pub data LanguageRow {
  key language: LanguageId,
  speaking: Level? = none,
  reading: Level? = none,
  signing: Level? = none,
}

pub fn LanguageRow.level(self, mode: Mode) -> Level? {
  match mode {
    :speaking => @speaking
    :reading => @reading
    :signing => @signing
  }
}

pub fn LanguageRow.set(edit self, mode: Mode, level: Level?) {
  claim @language == old @language
  claim every other: Mode {
    @entered(other) == if other == mode { level } else { (old self).entered(other) }
  }

  match mode {
    :speaking => @speaking = level
    :reading => @reading = level
    :signing => @signing = level
  }
}

pub data ShiftRow { weekday: Weekday, from: TimeOfDay, to: TimeOfDay }
pub data AbsenceRow { first: time.Date?, last: time.Date? }

pub data HelperForm {
  name: Text = "",
  role: Role = :volunteer,
  is_approved: Bool = false,
  languages: List<LanguageRow> = [],
  topics: List<Topic> = [],
  shifts: List<ShiftRow> = [],
  absences: List<AbsenceRow> = [],
}

pub type Problem =
  | no_name
  | no_languages
  | no_level(LanguageId)
  | backward_shift(Weekday)
  | bad_absence

pub fn form_for(person: Helper) -> HelperForm {
  claim result.name == person.name and result.role == person.role
  claim result.is_approved == person.is_approved and result.topics == person.topics
  claim result.has_shifts_and_absences_of(person)

  // The form shows no ability that the record lacks, and each that it has at its best level.
  claim every it: Ability { not result.lists(it) or person.abilities.has(it) }
  claim every it in person.abilities {
    any row in result.languages {
      row.language == it.language
        and row.entered(it.mode) is some(level)
        and brief.meets(level, it.level)
    }
  }

  HelperForm {
    name: person.name,
    role: person.role,
    is_approved: person.is_approved,
    languages: person.languages().map(language => row_for(person, language)),
    topics: person.topics,
    shifts: person.shifts.map(it => ShiftRow { weekday: it.weekday, from: it.from, to: it.to }),
    absences: person.absences.map(it => AbsenceRow {
      first: time.Date.from_day_number(it.first),
      last: time.Date.from_day_number(it.last),
    }),
  }
}

// If a record lists an ability twice, the higher level is the one that counts.
fn row_for(person: Helper, language: LanguageId) -> LanguageRow {
  LanguageRow {
    language,
    speaking: best_level(person, language, :speaking),
    reading: best_level(person, language, :reading),
    signing: best_level(person, language, :signing),
  }
}

fn best_level(person: Helper, language: LanguageId, mode: Mode) -> Level? {
  [Level.fluent, :good, :basic].first_where(level => person.abilities.has(Ability {
    language,
    mode,
    level,
  }))
}

// A new row has no levels, so that each ability is one that somebody chose.
pub fn HelperForm.add_language(edit self, language: LanguageId) {
  if not @languages.any(row => row.language == language) {
    @languages.push(LanguageRow { language })
  }
}

pub fn HelperForm.set_topic(edit self, topic: Topic, is_handled: Bool) {
  claim self == HelperForm { ..old self, topics: @topics }
  claim every other: Topic {
    @topics.has(other) == if other == topic { is_handled } else { (old @topics).has(other) }
  }

  @topics = Topic.all.filter(it => if it == topic { is_handled } else { @topics.has(it) })
}

// A day's first shift copies the last one entered, and a further one follows after an hour's break.
pub fn HelperForm.add_shift(edit self, weekday: Weekday) {
  usual = @shifts.last()
    else ShiftRow { weekday, from: 9 * ticks_per_hour, to: 17 * ticks_per_hour }
  var added = ShiftRow { ..usual, weekday }
  if @shifts.last_where(it => it.weekday == weekday) is some(earlier) {
    added.from = min(earlier.to + ticks_per_hour, ticks_per_day - ticks_per_hour)
    added.to = min(added.from + 2 * ticks_per_hour, ticks_per_day)
  }

  @shifts.push(added)
}

pub fn HelperForm.finished(self) -> Helper {
  claim succeeds == @is_complete()

  // The record has all that was entered, and nothing else.
  claim if succeeds {
    result.name == unicode.trim(@name)
      and result.role == @role
      and result.is_approved == @is_approved
      and result.topics == @topics
  }

  claim if succeeds {
    every ability: Ability { result.abilities.has(ability) == @lists(ability) }
  }

  claim if succeeds { @has_shifts_and_absences_of(result) }

  name = Name.of(unicode.trim(@name)) else fail Problem.no_name
  if @languages.is_empty() { fail Problem.no_languages }
  if @languages.first_where(row => row.abilities().is_empty()) is some(row) {
    fail Problem.no_level(row.language)
  }

  Helper {
    name,
    role: @role,
    is_approved: @is_approved,
    abilities: @languages.flat_map(row => row.abilities()),
    topics: @topics,
    shifts: @shifts.map(row => row.finished()),
    absences: @absences.map(row => row.finished() else fail Problem.bad_absence),
  }
}

fn LanguageRow.abilities(self) -> List<Ability> {
  Mode.all.filter_map(mode => @level(mode)
    .map(level => Ability { language: @language, mode, level }))
}

fn ShiftRow.finished(self) -> Shift {
  if @from >= @to { fail Problem.backward_shift(@weekday) }
  Shift { weekday: @weekday, from: @from, to: @to }
}

fn AbsenceRow.finished(self) -> Absence? {
  first = try Day.of((try @first).day_number())
  last = try Day.of((try @last).day_number())
  if first <= last { Absence { first, last } } else { none }
}

// The rest of this file says what the code above has to mean. It's used only in claims.

spec fn LanguageRow.entered(self, mode: Mode) -> Level? {
  match mode {
    :speaking => @speaking
    :reading => @reading
    :signing => @signing
  }
}

spec fn HelperForm.lists(self, ability: Ability) -> Bool {
  any row in @languages {
    row.language == ability.language and row.entered(ability.mode) == ability.level
  }
}

spec fn HelperForm.has_shifts_and_absences_of(self, person: Helper) -> Bool {
  @shifts.size == person.shifts.size
    and @absences.size == person.absences.size
    and (every i, it in person.shifts {
      @shifts[i] == ShiftRow { weekday: it.weekday, from: it.from, to: it.to }
    })
    and every i, it in person.absences {
      @absences[i].first is some(first)
        and @absences[i].last is some(last)
        and first.day_number() == it.first
        and last.day_number() == it.last
    }
}

spec fn HelperForm.is_complete(self) -> Bool {
  not unicode.trim(@name).is_blank()
    and not @languages.is_empty()
    and (every row in @languages {
      row.speaking is not none or row.reading is not none or row.signing is not none
    })
    and (every row in @shifts { row.from < row.to })
    and every row in @absences {
      row.first is some(first)
        and row.last is some(last)
        and 0 <= first.day_number() <= last.day_number() <= 2_932_896
    }
}
