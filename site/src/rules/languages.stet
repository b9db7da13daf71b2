// Languages, what someone can do in one, and which of them may stand in for another.

pub type LanguageId = distinct Int
pub type Name = Text where not it.is_blank(), "can't be blank"

// These are separate abilities. No code derives one from another.
pub table Mode | label: Str | verb: Str | does: Str {
  speaking     | "Speaking" | "speak"   | "speaks"
  reading      | "Reading"  | "read"    | "reads"
  signing      | "Signing"  | "sign"    | "signs"
}

pub table Level | rank: Int | label: Str | meaning: Str {
  basic         | 1         | "Basic"    | "Greetings, directions and simple questions"
  good          | 2         | "Good"     | "Everyday matters, explained without trouble"
  fluent        | 3         | "Fluent"   | "Anything, including fine detail"
}

pub fn weaker(a: Level, b: Level) -> Level {
  if a.rank <= b.rank { a } else { b }
}

// A dialect is a language of its own here. `own_name` is what its users call it.
pub data Language { name: Name, own_name: Text = "", is_signed: Bool = false }

pub fn Language.modes(self) -> List<Mode> {
  if @is_signed { [:signing] } else { [:speaking, :reading] }
}

pub data Ability { language: LanguageId, mode: Mode, level: Level }

// A helper who has `offered` may help a visitor who uses `wanted`, but never better than `at_best`.
// It goes one way, and holds for one mode: Hindi can stand in for spoken Urdu, but not for written.
pub data Substitute { offered: LanguageId, wanted: LanguageId, mode: Mode, at_best: Level }
