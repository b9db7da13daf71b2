// What a visitor needs, and when they can be at the branch.
import ./helpers { Topic }
import ./languages { LanguageId, Level, Mode }
import ./ticks { Day, Tick, TimeOfDay, tick_at }

// A search looks at most four weeks ahead, which is every weekly shift four times over.
pub const max_days = 28

pub type DayCount = Int where 1 <= it <= max_days
pub type VisitTicks = Int where 1 <= it <= 8

pub data Request {
  language: LanguageId,
  mode: Mode,
  topic: Topic,
  needs: Level,  // The lowest rating that will do.
  is_confidential: Bool,
  length: VisitTicks,
  first_day: Day,
  not_before: TimeOfDay,  // On the first day only.
  days: DayCount,
  note: Text = "",
}

pub fn Request.opens(self) -> Tick { tick_at(@first_day, @not_before) }

pub fn Request.closes(self) -> Tick { tick_at(@first_day + @days, 0) }

// Whether the visitor can be there for the whole of a visit that starts at this tick.
pub fn Request.suits(self, start: Tick) -> Bool { @opens() <= start <= @closes() - @length }
