// Why a request can't be met, in words.
import ../rules/directory { Directory }
import ../rules/gaps { Gap, Obstacle }
import ../rules/hours { Flaw }
import ../rules/requests { Request }

pub const days_passed = "The visitor’s days have passed"

pub fn gap(listed: Directory, request: Request, which: Gap) -> Text {
  (does, language) = (request.mode.does, listed.language_name(request.language))
  match which {
    :no_room => "The visitor’s hours leave no room for a visit"
    :language => "Nobody {does} {language}"
    :topic => "Nobody handles this topic"
    :common_language => "No shared language to relay through"
    :level => "Nobody reaches a rating of {request.needs.label}"
    :approval => "Not enough helpers are approved"
    :nobody_free => "Nobody is free in time"
    :visitor_hours => "Nobody can help in the visitor’s hours"
  }
}

// The end of a sentence that begins with the helper's name.
pub fn obstacle(listed: Directory, request: Request, which: Obstacle) -> Text {
  (does, language) = (request.mode.does, listed.language_name(request.language))
  when = if request.hours.is_empty() {
    "on the visitor’s days"
  } else {
    "within the visitor’s days and hours"
  }

  match which {
    :other_mode(mode) =>
      "{mode.does} {language}, but isn’t recorded as able to {request.mode.verb} it."
    :substitute_in_other_mode(ability, mode) => {
      "{does} {listed.language_name(ability.language)}, but that stands in for {language} only in {mode.name}."
    }
    :too_weak(level) =>
      "is rated {level.label} for this, and the request needs {request.needs.label}."
    :not_approved => "isn’t approved for confidential requests."
    :no_partner => {
      partner = if request.is_confidential { "an approved helper" } else { "anyone" }
      "doesn’t handle this topic, and shares no language well enough with {partner} who does."
    }
    :no_time(true) => "could help, but isn’t free for long enough {when}."
    :no_time(false) =>
      "could interpret, but isn’t free together with a partner for long enough {when}."
  }
}

pub table flaw(which: Flaw) -> Str {
  :no_weekday => "A stretch of hours has no weekday"
  :backward   => "A stretch of hours doesn’t end after it starts"
}

pub table remedy(which: Flaw) -> Str {
  :no_weekday => "Choose the days that it’s for, or remove it."
  :backward   => "Make the end later than the start. Hours after midnight need a stretch of their own."
}
