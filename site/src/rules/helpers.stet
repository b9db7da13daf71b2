// A member of staff or a volunteer, with their abilities, topics and shifts.
import ./languages { Ability, LanguageId, Level, Mode, Name }
import ./ticks { Day, Tick, TimeOfDay, Weekday, day_of, ticks_per_day, time_of, weekday_of }

pub type HelperId = distinct Int

pub table Role | label: Str {
  staff        | "Staff"
  volunteer    | "Volunteer"
}

pub table Topic | label: Str {
  library       | "Cards and borrowing"
  computers     | "Computers and printing"
  settlement    | "Settling in Canada"
  forms         | "Government forms"
  jobs          | "Jobs and résumés"
  housing       | "Housing"
  health        | "Health services"
  legal         | "Legal referrals"
  school        | "Children and school"
}

// A time at work that repeats every week.
pub data Shift { weekday: Weekday, from: TimeOfDay, to: TimeOfDay } where from < to

// Days off, including the first and the last.
pub data Absence { first: Day, last: Day } where first <= last

pub data Helper {
  name: Name,
  role: Role,
  is_approved: Bool,  // Whether they may take confidential requests.
  abilities: List<Ability>,
  topics: List<Topic>,
  shifts: List<Shift>,
  absences: List<Absence> = [],
}

// Whether this very ability is on their record, at `level` or better.
pub fn Helper.can(self, language: LanguageId, mode: Mode, level: Level) -> Bool {
  @abilities.any(it => it.language == language and it.mode == mode and it.level.rank >= level.rank)
}

// Each of them once, in the order that they were recorded.
pub fn Helper.languages(self) -> List<LanguageId> {
  claim every it in @abilities { result.has(it.language) }

  var ids = List<LanguageId>()
  for ability in @abilities {
    if not ids.has(ability.language) { ids.push(ability.language) }
  }

  ids
}

pub fn Helper.is_away(self, day: Int) -> Bool {
  @absences.any(absence => absence.first <= day <= absence.last)
}

// Going a tick at a time lets a visit run from one shift into another that adjoins it.
pub fn Helper.is_on_duty(self, tick: Tick) -> Bool {
  (day, time) = (day_of(tick), time_of(tick))
  weekday = weekday_of(day)
  @shifts.any(shift => shift.weekday == weekday and shift.from <= time < shift.to)
    and not @is_away(day)
}

pub fn Helper.is_on_duty_throughout(self, start: Tick, end: Tick) -> Bool {
  claim result == every tick in start..end { @is_on_duty(tick) }

  for tick in start..end {
    if not @is_on_duty(tick) { return false }
  }

  true
}

// Shifts that overlap are counted once.
pub fn Helper.weekly_ticks(self) -> Int {
  var total = 0
  for weekday in Weekday.all {
    for time in 0..ticks_per_day {
      if @shifts.any(it => it.weekday == weekday and it.from <= time < it.to) { total += 1 }
    }
  }

  total
}
