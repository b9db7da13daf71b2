// The desk, which is saved in this browser and shared by its tabs.
import json { Json }
import storage
import ../rules/bookings { Booking }
import ../rules/desk { Desk, Unmet }
import ../sample/branch
import ./clock

pub data Saved { desk: Desk, is_sample: Bool }
pub Saved is Json

live slot = storage.slot("desk", Saved { desk: branch.sample_desk(clock.today), is_sample: true })

pub live desk = @slot.value.desk
pub live directory = @desk.directory
pub live is_sample = @slot.value.is_sample

// Returns false if another tab has just taken the time, or changed a helper.
pub fn book(booking: Booking) -> Bool { @slot.change(saved => saved.desk.book(booking)) }

pub fn record_unmet(unmet: Unmet) { @slot.change(saved => saved.desk.record_unmet(unmet)) }
