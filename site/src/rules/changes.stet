// The changes that the supervisor can make to the directory. Each is a value, so that its effect on
// the bookings can be worked out and agreed to before it's made.
import ./brief
import ./desk { Desk }
import ./directory { Directory }
import ./helpers { Helper, HelperId }
import ./languages { Ability, Language, LanguageId, Mode, Substitute }
import ./refusal { Refusal }

// `before` is the record as the supervisor saw it. Another tab may have changed it since, or
// restored a backup in which its id is some other record's.
pub type Change =
  | add_helper(Helper)
  | replace_helper(id: HelperId, before: Helper, after: Helper)
  | remove_helper(id: HelperId, before: Helper)
  | add_language(Language)
  | replace_language(id: LanguageId, before: Language, after: Language)
  | remove_language(id: LanguageId, before: Language)
  | add_substitute(Substitute)
  | remove_substitute(Substitute)

// The desk's directory as it would be after the change.
pub fn applied(desk: Desk, change: Change) -> Directory {
  claim succeeds == is_acceptable(desk, change)
  claim if succeeds { is_made(change, desk.directory, result) }

  // No helper or language is overwritten or removed unless the supervisor saw it as it is.
  claim if succeeds {
    every id, person in desk.directory.helpers {
      result.helpers.get(id) == person or helper_seen(change) == person
    }
  }

  claim if succeeds {
    every id, language in desk.directory.languages {
      result.languages.get(id) == language or language_seen(change) == language
    }
  }

  // No helper, substitute or request comes to have a language just because it was added.
  claim if succeeds {
    every id, _ in result.languages {
      desk.directory.languages.has(id) or not is_named_anywhere(desk, id)
    }
  }

  var listed = desk.directory
  match change {
    :add_helper(person) => {
      check_languages(listed, person.abilities)
      listed.add_helper(person)
    }
    :replace_helper(id, before, after) => {
      if listed.helpers.get(id) != before { fail Refusal.changed_meanwhile }
      check_languages(listed, after.abilities.filter(it => not before.abilities.has(it)))
      listed.replace_helper(id, after)
    }
    :remove_helper(id, before) => {
      if listed.helpers.get(id) != before { fail Refusal.changed_meanwhile }
      listed.remove_helper(id)
    }
    :add_language(language) => {
      if listed.language_named(language.name) is not none { fail Refusal.name_taken }

      // Records that were edited by hand may name an id that hasn't been given out yet.
      while is_in_use(desk, LanguageId(listed.last_id + 1)) { listed.skip_id() }
      listed.add_language(language)
    }
    :replace_language(id, before, language) => {
      if listed.languages.get(id) != before { fail Refusal.changed_meanwhile }
      if listed.language_named(language.name) is some(other) and other != id {
        fail Refusal.name_taken
      }

      if before.is_signed != language.is_signed and is_in_use(desk, id) { fail Refusal.in_use }
      listed.replace_language(id, language)
    }
    :remove_language(id, before) => {
      if listed.languages.get(id) != before { fail Refusal.changed_meanwhile }
      if is_in_use(desk, id) { fail Refusal.in_use }
      listed.remove_language(id)
    }
    :add_substitute(substitute) => add_substitute(edit listed, substitute)
    :remove_substitute(substitute) => listed.substitutes.retain(it => it != substitute)
  }

  listed
}

// A form can outlast one of its languages. If a backup was restored meanwhile, the next language to
// be added could get the same id, and the helper would seem to have that one.
fn check_languages(listed: Directory, added: [Ability]) {
  for ability in added {
    if not listed.lists(ability.language, ability.mode) { fail Refusal.language_changed }
  }
}

// Recording the same pair again changes its level.
fn add_substitute(edit listed: Directory, added: Substitute) {
  if added.offered == added.wanted { fail Refusal.same_language }
  for id in [added.offered, added.wanted] {
    language = listed.languages.get(id) else fail Refusal.changed_meanwhile
    if not language.modes().has(added.mode) { fail Refusal.wrong_mode }
  }

  listed.substitutes.retain(it => Substitute { ..it, at_best: added.at_best } != added)
  listed.substitutes.push(added)
}

pub fn is_in_use(desk: Desk, id: LanguageId) -> Bool {
  claim result == is_named_anywhere(desk, id)

  desk.directory.helpers.any((_, person) => person.abilities.any(it => it.language == id))
    or desk.directory.substitutes.any(it => it.offered == id or it.wanted == id)
    or desk.bookings.any((_, it) => it.request.language == id)
    or desk.unmet.any((_, it) => it.request.language == id)
}

// The rest of this file says what the code above has to mean. It's used only in claims.

// Whether `now` has this change, and differs from `was` in nothing else.
spec fn is_made(change: Change, was: Directory, now: Directory) -> Bool {
  has_same_helpers = identical(now.helpers, was.helpers)
  has_same_languages = identical(now.languages, was.languages)
  now.last_id >= was.last_id and match change {
    :add_helper(person) =>
      now.last_id > was.last_id and sets_helper(was, now, HelperId(now.last_id), person)
    :replace_helper(id, _, after) => sets_helper(was, now, id, after)
    :remove_helper(id, _) => sets_helper(was, now, id, none)
    :add_language(language) =>
      now.last_id > was.last_id and sets_language(was, now, LanguageId(now.last_id), language)
    :replace_language(id, _, language) => sets_language(was, now, id, language)
    :remove_language(id, _) => sets_language(was, now, id, none)
    :add_substitute(added) => has_same_helpers and has_same_languages and every it: Substitute {
      now.substitutes.has(it)
        == if (it.offered, it.wanted, it.mode) == (added.offered, added.wanted, added.mode) {
          it.at_best == added.at_best
        } else {
          was.substitutes.has(it)
        }
    }
    :remove_substitute(removed) => has_same_helpers
      and has_same_languages
      and every it: Substitute {
        now.substitutes.has(it) == (it != removed and was.substitutes.has(it))
      }
  }
}

spec fn sets_helper(was: Directory, now: Directory, id: HelperId, person: Helper?) -> Bool {
  identical(now.languages, was.languages)
    and now.substitutes == was.substitutes
    and every other: HelperId {
      now.helpers.get(other) == if other == id { person } else { was.helpers.get(other) }
    }
}

spec fn sets_language(was: Directory, now: Directory, id: LanguageId, language: Language?) -> Bool {
  identical(now.helpers, was.helpers)
    and now.substitutes == was.substitutes
    and every other: LanguageId {
      now.languages.get(other) == if other == id { language } else { was.languages.get(other) }
    }
}

spec fn helper_seen(change: Change) -> Helper? {
  match change {
    :replace_helper(_, before, _) | :remove_helper(_, before) => before
    else => none
  }
}

spec fn language_seen(change: Change) -> Language? {
  match change {
    :replace_language(_, before, _) | :remove_language(_, before) => before
    else => none
  }
}

spec fn is_acceptable(desk: Desk, change: Change) -> Bool {
  listed = desk.directory
  match change {
    :remove_substitute(_) => true
    :remove_helper(id, before) => listed.helpers.get(id) == before
    :add_helper(person) => every it in person.abilities {
      brief.is_listed_for(listed, it.language, it.mode)
    }
    :replace_helper(id, before, after) => listed.helpers.get(id) == before
      and every it in after.abilities {
        before.abilities.has(it) or brief.is_listed_for(listed, it.language, it.mode)
      }
    :add_language(language) => listed.language_named(language.name) is none
    :replace_language(id, before, language) => listed.languages.get(id) == before
      and (listed.language_named(language.name) else id) == id
      and (before.is_signed == language.is_signed or not is_named_anywhere(desk, id))
    :remove_language(id, before) =>
      listed.languages.get(id) == before and not is_named_anywhere(desk, id)
    :add_substitute(added) => added.offered != added.wanted
      and brief.is_listed_for(listed, added.offered, added.mode)
      and brief.is_listed_for(listed, added.wanted, added.mode)
  }
}

spec fn is_named_anywhere(desk: Desk, id: LanguageId) -> Bool {
  (any _, person in desk.directory.helpers {
    any it in person.abilities { it.language == id }
  })
    or (any it in desk.directory.substitutes { it.offered == id or it.wanted == id })
    or (any _, it in desk.bookings { it.request.language == id })
    or (any _, it in desk.unmet { it.request.language == id })
}
