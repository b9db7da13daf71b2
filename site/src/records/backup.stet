// Reading a backup, which may have been edited by hand.
import json { Json }
import ../rules/bookings { Booking }
import ../rules/desk { Desk, RequestId, Unmet }
import ../rules/directory { Directory }
import ../rules/languages { LanguageId }
import ../state/store { Saved }

pub type Fault = not_a_backup | unlisted(LanguageId)

pub fn read(text: Str) -> Saved {
  claim succeeds
    == (json.try_decode<Saved>(text) is some(saved) and lists_its_languages(saved.desk))
  claim if succeeds {
    json.try_decode<Saved>(text) is some(saved) and identical(result, saved)
  }

  saved = json.try_decode<Saved>(text) else {
    // An unlisted language can break a booking too, and is then the reason to give.
    if json.try_decode<UncheckedBackup>(text) is some(backup) { check_languages(backup.desk) }
    fail Fault.not_a_backup
  }

  desk = saved.desk
  check_languages(Contents {
    directory: desk.directory,
    bookings: desk.bookings,
    unmet: desk.unmet,
  })

  saved
}

// What a Desk holds, without its rules about bookings.
data Contents {
  directory: Directory,
  bookings: Map<RequestId, Booking>,
  unmet: Map<RequestId, Unmet>,
}

data UncheckedBackup { desk: Contents }
UncheckedBackup is Json

fn check_languages(contents: Contents) {
  listed = contents.directory
  for _, person in listed.helpers {
    check_listed(listed, person.abilities.map(it => it.language))
  }

  check_listed(listed, listed.substitutes.map(it => it.offered))
  check_listed(listed, listed.substitutes.map(it => it.wanted))
  check_listed(listed, contents.bookings.values().map(it => it.request.language))
  check_listed(listed, contents.unmet.values().map(it => it.request.language))
}

fn check_listed(listed: Directory, ids: [LanguageId]) {
  claim succeeds == every id in ids { listed.languages.has(id) }

  if ids.first_where(id => not listed.languages.has(id)) is some(id) { fail Fault.unlisted(id) }
}

spec fn lists_its_languages(desk: Desk) -> Bool {
  listed = desk.directory.languages
  (every _, person in desk.directory.helpers {
    every it in person.abilities { listed.has(it.language) }
  })
    and (every it in desk.directory.substitutes {
      listed.has(it.offered) and listed.has(it.wanted)
    })
    and (every _, it in desk.bookings { listed.has(it.request.language) })
    and (every _, it in desk.unmet { listed.has(it.request.language) })
}
