// All that the branch has on record: the directory, the bookings and the requests that went unmet.
import json { Json }
import ./bookings { Booking, BusyTime }
import ./brief
import ./directory { Directory, Team }
import ./helpers { HelperId }
import ./originals { Lapse, Original, UnmetAsSeen, VisitAsSeen }
import ./recruiting { Skill, counts_for }
import ./requests { Request }
import ./ticks { Tick }

part desk/availability, desk/visits, desk/unmet, desk/edits, desk/erasing

pub type RequestId = distinct Int

// If the request had a booking that fell through, `lost_start` says when that was for.
pub data Unmet { request: Request, lost_start: Tick? = none }

// Only this file and its parts can change a Desk, and every function in them has to keep these
// claims.
pub type Desk {
  pub readonly directory: Directory,
  pub readonly bookings: Map<RequestId, Booking>,
  pub readonly unmet: Map<RequestId, Unmet>,
  last_id: Int,
  // Who was busy in the visits that were erased. Without these, it would seem that they had been
  // free for an unmet request.
  pub readonly busy_times: List<BusyTime> = [],
}
  claim every _, booking in @bookings { booking.is_sound(@directory) }
  // allow(slow-guard): Old visits are erased, so a branch has only a few weeks of bookings.
  claim every i, a in @bookings {
    every j, b in @bookings { i == j or not a.clashes_with(b) }
  }
  // No id is used twice, so a new request never takes the place of another.
  claim every id, _ in @bookings { Int(id) <= @last_id and not @unmet.has(id) }
  claim every id, _ in @unmet { Int(id) <= @last_id }
  claim every method { @last_id >= old @last_id }
  // A new request goes unmet only in a language that's listed, and that can be used in that way.
  claim every method {
    every id, it in @unmet {
      (old @unmet).has(id)
        or (old @bookings).has(id)
        or brief.is_listed_for(@directory, it.request.language, it.request.mode)
    }
  }

// Reading a Desk tests its claims, so a saved one that breaks a rule is refused.
pub Desk is Json

pub fn Desk.new(take directory: Directory) -> Desk {
  Desk { directory, bookings: Map(), unmet: Map(), last_id: 0 }
}
