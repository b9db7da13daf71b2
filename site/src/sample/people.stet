// The helpers of a made-up branch, which a first visit opens on.
import ../rules/directory { Directory }
import ../rules/helpers { Helper, Role, Shift, Topic }
import ../rules/languages { Ability, LanguageId, Level, Mode, Substitute }
import ../rules/ticks { Weekday, ticks_per_hour }
import ./catalog

// A helper as it's easiest to write one. A language is fluent unless a level follows its name.
data Sketch {
  name: Str,
  role: Role,
  is_approved: Bool,
  speaks: Str = "",
  reads: Str = "",
  signs: Str = "",
  topics: List<Topic> = [],
  shifts: Str,
}

fn sketches() -> List<Sketch> {
  [
    Sketch {
      name: "Chantal Gagnon",
      role: :volunteer,
      is_approved: true,
      signs: "LSQ, ASL good",
      reads: "French, English good",
      shifts: "Tue 13-17, Thu 16-20, Sat 12-16",
    },
    Sketch {
      name: "Daniel Roy",
      role: :staff,
      is_approved: true,
      speaks: "English, French",
      reads: "English, French",
      signs: "ASL",
      topics: [:library, :computers, :jobs, :health],
      shifts: "Tue 9-17, Wed 9-17, Thu 12-20, Fri 9-17, Sat 9-17",
    },
    Sketch {
      name: "Farah Ahmadi",
      role: :volunteer,
      is_approved: true,
      speaks: "Farsi, Turkish good, English good",
      reads: "Farsi, English good",
      topics: [:health, :school],
      shifts: "Mon 13-17, Thu 10-14, Sun 12-17",
    },
    Sketch {
      name: "Hodan Warsame",
      role: :volunteer,
      is_approved: true,
      speaks: "Somali, Swahili good, English good",
      reads: "Somali",
      topics: [:school],
      shifts: "Tue 16-20, Fri 10-14, Sat 13-17",
    },
    Sketch {
      name: "Joy Santos",
      role: :staff,
      is_approved: false,
      speaks: "Tagalog, Ilocano, English",
      reads: "Tagalog, English",
      topics: [:library, :forms, :jobs],
      shifts: "Mon 9-17, Wed 12-20, Fri 9-17, Sun 12-17",
    },
    Sketch {
      name: "Lucía Ferreira",
      role: :staff,
      is_approved: true,
      speaks: "Spanish, Portuguese good, English",
      reads: "Spanish, Portuguese, English",
      topics: [:settlement, :forms, :health, :school],
      shifts: "Mon 9-17, Tue 12-20, Thu 9-17, Sat 9-17",
    },
    Sketch {
      name: "Margaret Okafor",
      role: :staff,
      is_approved: true,
      speaks: "English, Yoruba, French good",
      reads: "English, French good",
      topics: [:library, :forms, :housing, :legal],
      shifts: "Mon 9-17, Tue 9-17, Wed 9-17, Thu 9-17, Fri 9-17",
    },
    Sketch {
      name: "Mei-Ling Chan",
      role: :staff,
      is_approved: true,
      speaks: "Cantonese, Mandarin good, English",
      reads: "Cantonese, English",
      topics: [:library, :computers, :settlement],
      shifts: "Mon 12-20, Tue 9-17, Wed 9-17, Fri 9-17, Sun 12-17",
    },
    Sketch {
      name: "Oksana Melnyk",
      role: :volunteer,
      is_approved: true,
      speaks: "Ukrainian, Russian, Polish good, English basic",
      reads: "Ukrainian, Russian",
      topics: [:settlement],
      shifts: "Wed 10-14, Sat 9-13",
    },
    Sketch {
      name: "Omar Haddad",
      role: :staff,
      is_approved: true,
      speaks: "Arabic, English, French good",
      reads: "Arabic, English",
      topics: [:library, :settlement, :forms, :housing],
      shifts: "Mon 12-20, Tue 9-17, Wed 12-20, Thu 9-17, Sat 11-17",
    },
    Sketch {
      name: "Piotr Nowak",
      role: :volunteer,
      is_approved: false,
      speaks: "Polish, English",
      reads: "Polish, English",
      topics: [:computers, :jobs, :housing],
      shifts: "Wed 13-18, Sun 12-16",
    },
    Sketch {
      name: "Priya Sivakumar",
      role: :volunteer,
      is_approved: false,
      speaks: "Tamil, English",
      reads: "English",
      topics: [:library, :computers, :jobs],
      shifts: "Mon 15-19, Thu 15-19, Sat 10-14",
    },
    Sketch {
      name: "Rohan Mehta",
      role: :staff,
      is_approved: false,
      speaks: "Hindi, Gujarati, Punjabi basic, English",
      reads: "Hindi, English",
      topics: [:library, :computers, :jobs],
      shifts: "Mon 9-17, Tue 12-20, Thu 12-20, Fri 9-17, Sat 9-17",
    },
    Sketch {
      name: "Selam Tesfay",
      role: :volunteer,
      is_approved: true,
      speaks: "Tigrinya, Amharic good, Arabic good, English basic",
      reads: "Tigrinya, Amharic good",
      shifts: "Mon 10-14, Wed 15-19, Sat 9-14",
    },
  ]
}

// Each is the language that a helper has, and then the one that it may stand in for.
const substitutes: List<(Text, Text, Mode, Level)> = [
  ("Hindi", "Urdu", :speaking, :good),
  ("Urdu", "Hindi", :speaking, :good),
  ("Farsi", "Dari", :speaking, :good),
  ("Farsi", "Dari", :reading, :fluent),
  ("Cantonese", "Mandarin", :reading, :good),
  ("Chittagonian", "Rohingya", :speaking, :good),
]

pub fn sample_directory() -> Directory {
  var listed = catalog.new_directory()
  for sketch in sketches() { listed.add_helper(helper_from(listed, sketch)) }
  for (offered, wanted, mode, at_best) in substitutes {
    listed.substitutes.push(Substitute {
      offered: id_of(listed, offered),
      wanted: id_of(listed, wanted),
      mode,
      at_best,
    })
  }

  listed
}

pub fn id_of(listed: Directory, name: Str) -> LanguageId {
  listed.language_named(name) else panic("the sample names a language that isn't in the catalog")
}

fn helper_from(listed: Directory, sketch: Sketch) -> Helper {
  Helper {
    name: sketch.name,
    role: sketch.role,
    is_approved: sketch.is_approved,
    abilities: abilities_from(listed, sketch.speaks, :speaking)
      + abilities_from(listed, sketch.reads, :reading)
      + abilities_from(listed, sketch.signs, :signing),
    topics: sketch.topics,
    shifts: items(sketch.shifts)
      .map(it => shift_from(it) else panic("a sample shift is misspelled")),
  }
}

fn abilities_from(listed: Directory, text: Str, mode: Mode) -> List<Ability> {
  items(text).map(item => {
    (name, word) = item.cut(' ')
    level = Level.from_name(word else "fluent") else panic("a sample level is misspelled")
    Ability { language: id_of(listed, name), mode, level }
  })
}

// Reads a shift such as "Tue 13-17".
fn shift_from(text: Str) -> Shift? {
  (day, some(times)) = text.cut(' ') else return none
  (from, some(to)) = times.cut('-') else return none
  Shift {
    weekday: try Weekday.all.first_where(it => it.short == day),
    from: (try from.to_int()) * ticks_per_hour,
    to: (try to.to_int()) * ticks_per_hour,
  }
}

fn items(text: Str) -> List<Str> {
  if text.is_empty() { [] } else { text.split(',').list().map(item => item.trim()) }
}
