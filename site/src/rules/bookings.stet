// A visit that has been promised, and what it takes to keep the promise.
import ./brief
import ./directory { Directory, Team }
import ./helpers { HelperId }
import ./requests { Request }
import ./ticks { Tick }

pub data Booking { request: Request, team: Team, start: Tick }

pub fn Booking.end(self) -> Tick { @start + @request.length }

pub fn Booking.clashes_with(self, other: Booking) -> Bool {
  other.needs_any_of(@team, @start, @end())
}

// Whether this visit takes up someone in the team, at some time from start to end.
fn Booking.needs_any_of(self, team: Team, start: Tick, end: Tick) -> Bool {
  start < @end()
    and @start < end
    and (team.includes(@team.interpreter()) or team.includes(@team.adviser()))
}

// Whether the visitor and everyone in the team can be there from start to end.
pub fn Booking.suits_everyone(self, listed: Directory) -> Bool {
  @request.suits(@start)
    and @is_worked_by(listed, @team.interpreter())
    and @is_worked_by(listed, @team.adviser())
}

fn Booking.is_worked_by(self, listed: Directory, id: HelperId) -> Bool {
  listed.helpers.get(id) is some(person) and person.is_on_duty_throughout(@start, @end())
}

// Whether the directory allows this booking, leaving other bookings aside.
pub fn Booking.is_sound(self, listed: Directory) -> Bool {
  claim result == brief.is_allowed(listed, self)

  listed.chain(@request, @team) is not none and @suits_everyone(listed)
}

// Whether this visit is still to be kept, and a revised directory wouldn't allow it.
pub fn Booking.is_broken_by(self, revised: Directory, now: Tick) -> Bool {
  @end() > now and not @is_sound(revised)
}

// All that's left of an erased visit: who was busy, and when. It says nothing of the visitor.
pub data BusyTime { team: Team, start: Tick, end: Tick }

pub fn Booking.busy_time(self) -> BusyTime { BusyTime { team: @team, start: @start, end: @end() } }

pub fn BusyTime.blocks(self, booking: Booking) -> Bool { booking.needs_any_of(@team, @start, @end) }

pub fn BusyTime.is_during(self, request: Request) -> Bool {
  @start < request.closes() and request.opens() < @end
}
