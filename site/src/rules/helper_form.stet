// A helper's record as it's being edited, when it may be unfinished or wrong.
import time
import unicode
import ./helpers { Absence, Helper, Role, Shift, Topic }
import ./languages { Ability, LanguageId, Level, Mode, Name }
import ./ticks { Day, TimeOfDay, Weekday, ticks_per_day, ticks_per_hour }

pub data LanguageRow {
  key language: LanguageId,
  speaking: Level? = none,
  reading: Level? = none,
  signing: Level? = none,
}

pub fn LanguageRow.level(self, mode: Mode) -> Level? {
  match mode {
    :speaking => @speaking
    :reading => @reading
    :signing => @signing
  }
}

pub fn LanguageRow.set(edit self, mode: Mode, level: Level?) {
  match mode {
    :speaking => @speaking = level
    :reading => @reading = level
    :signing => @signing = level
  }
}

pub data ShiftRow { weekday: Weekday, from: TimeOfDay, to: TimeOfDay }
pub data AbsenceRow { first: time.Date?, last: time.Date? }

pub data HelperForm {
  name: Text = "",
  role: Role = :volunteer,
  is_approved: Bool = false,
  languages: List<LanguageRow> = [],
  topics: List<Topic> = [],
  shifts: List<ShiftRow> = [],
  absences: List<AbsenceRow> = [],
}

pub type Problem =
  | no_name
  | no_languages
  | no_level(LanguageId)
  | backward_shift(Weekday)
  | bad_absence

pub fn form_for(person: Helper) -> HelperForm {
  var form = HelperForm {
    name: person.name,
    role: person.role,
    is_approved: person.is_approved,
    topics: person.topics,
    shifts: person.shifts.map(it => ShiftRow { weekday: it.weekday, from: it.from, to: it.to }),
    absences: person.absences.map(it => AbsenceRow {
      first: time.Date.from_day_number(it.first),
      last: time.Date.from_day_number(it.last),
    }),
  }

  for ability in person.abilities { form.add_language(ability.language) }

  // If a record lists an ability twice, the higher level is the one that counts, so it goes last.
  for ability in person.abilities.sorted_by(it => it.level.rank) {
    for edit row in form.languages {
      if row.language == ability.language { row.set(ability.mode, ability.level) }
    }
  }

  form
}

// A new row has no levels, so that each ability is one that somebody chose.
pub fn HelperForm.add_language(edit self, language: LanguageId) {
  if not @languages.any(row => row.language == language) {
    @languages.push(LanguageRow { language })
  }
}

pub fn HelperForm.set_topic(edit self, topic: Topic, is_handled: Bool) {
  @topics = Topic.all.filter(it => if it == topic { is_handled } else { @topics.has(it) })
}

// A day's first shift copies the last one entered, and a further one follows after an hour's break.
pub fn HelperForm.add_shift(edit self, weekday: Weekday) {
  usual = @shifts.last()
    else ShiftRow { weekday, from: 9 * ticks_per_hour, to: 17 * ticks_per_hour }
  var added = ShiftRow { ..usual, weekday }
  if @shifts.last_where(it => it.weekday == weekday) is some(earlier) {
    added.from = min(earlier.to + ticks_per_hour, ticks_per_day - ticks_per_hour)
    added.to = min(added.from + 2 * ticks_per_hour, ticks_per_day)
  }

  @shifts.push(added)
}

pub fn HelperForm.finished(self) -> Helper {
  // The record has the approval that was given, and no ability that wasn't entered in its own mode.
  claim if succeeds {
    result.is_approved == @is_approved and every it in result.abilities {
      any row in @languages {
        row.language == it.language and row.level(it.mode) == it.level
      }
    }
  }

  name = Name.of(unicode.trim(@name)) else fail Problem.no_name
  if @languages.is_empty() { fail Problem.no_languages }
  if @languages.first_where(row => row.abilities().is_empty()) is some(row) {
    fail Problem.no_level(row.language)
  }

  Helper {
    name,
    role: @role,
    is_approved: @is_approved,
    abilities: @languages.flat_map(row => row.abilities()),
    topics: @topics,
    shifts: @shifts.map(row => row.finished()),
    absences: @absences.map(row => row.finished() else fail Problem.bad_absence),
  }
}

fn LanguageRow.abilities(self) -> List<Ability> {
  Mode.all.filter_map(mode => @level(mode)
    .map(level => Ability { language: @language, mode, level }))
}

fn ShiftRow.finished(self) -> Shift {
  if @from >= @to { fail Problem.backward_shift(@weekday) }
  Shift { weekday: @weekday, from: @from, to: @to }
}

fn AbsenceRow.finished(self) -> Absence? {
  first = try Day.of((try @first).day_number())
  last = try Day.of((try @last).day_number())
  if first <= last { Absence { first, last } } else { none }
}
