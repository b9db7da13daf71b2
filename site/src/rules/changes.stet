// The changes that the supervisor can make to the directory. Each is a value, so that its effect on
// the bookings can be worked out and agreed to before it's made.
import ./desk { Desk }
import ./directory { Directory }
import ./helpers { Helper, HelperId }
import ./languages { Language, LanguageId, Substitute }

pub type Change =
  | add_helper(Helper)
  | replace_helper(id: HelperId, before: Helper, after: Helper)
  | remove_helper(HelperId)
  | add_language(Language)
  | replace_language(LanguageId, Language)
  | remove_language(LanguageId)
  | add_substitute(Substitute)
  | remove_substitute(Substitute)

pub table Refusal   | message: Str {
  changed_meanwhile | "This record was changed in another tab. Close it and open it again."
  name_taken        | "There’s already a language with this name."
  in_use            | "A helper, a substitute or a request still uses this language."
  same_language     | "Choose two different languages."
  wrong_mode        | "A sign language can only be signed, and any other only spoken or read."
  unreadable        | "Nothing was saved, because that would erase the records that couldn’t be read."
}

// The desk's directory as it would be after the change.
pub fn applied(desk: Desk, change: Change) -> Directory {
  var listed = desk.directory
  match change {
    :add_helper(person) => listed.add_helper(person)
    :replace_helper(id, before, after) => {
      // Otherwise a form left open in one tab could restore an approval withdrawn in another.
      if listed.helpers.get(id) != before { fail Refusal.changed_meanwhile }
      listed.replace_helper(id, after)
    }
    :remove_helper(id) => listed.remove_helper(id)
    :add_language(language) => {
      if listed.language_named(language.name) is not none { fail Refusal.name_taken }
      listed.add_language(language)
    }
    :replace_language(id, language) => {
      before = listed.languages.get(id) else fail Refusal.changed_meanwhile
      if listed.language_named(language.name) is some(other) and other != id {
        fail Refusal.name_taken
      }

      if before.is_signed != language.is_signed and is_in_use(desk, id) { fail Refusal.in_use }
      listed.replace_language(id, language)
    }
    :remove_language(id) => {
      if is_in_use(desk, id) { fail Refusal.in_use }
      listed.remove_language(id)
    }
    :add_substitute(substitute) => add_substitute(edit listed, substitute)
    :remove_substitute(substitute) => listed.substitutes.retain(it => it != substitute)
  }

  listed
}

// Recording the same pair again changes its level.
fn add_substitute(edit listed: Directory, added: Substitute) {
  if added.offered == added.wanted { fail Refusal.same_language }
  for id in [added.offered, added.wanted] {
    language = listed.languages.get(id) else fail Refusal.changed_meanwhile
    if not language.modes().has(added.mode) { fail Refusal.wrong_mode }
  }

  listed.substitutes.retain(it => Substitute { ..it, at_best: added.at_best } != added)
  listed.substitutes.push(added)
}

pub fn is_in_use(desk: Desk, id: LanguageId) -> Bool {
  desk.directory.helpers.any((_, person) => person.abilities.any(it => it.language == id))
    or desk.directory.substitutes.any(it => it.offered == id or it.wanted == id)
    or desk.bookings.any((_, it) => it.request.language == id)
    or desk.unmet.any((_, it) => it.request.language == id)
}
