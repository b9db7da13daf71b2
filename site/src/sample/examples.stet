// Requests to try on the sample branch, each of which shows one of the rules at work.
import ../rules/directory { Directory }
import ../rules/draft { Draft }
import ../rules/helpers { Topic }
import ../rules/hours
import ../rules/languages { Mode }

pub table Example | label: Str               | language: Str | mode: Mode | topic: Topic | is_confidential: Bool {
  relay           | "A relay through Arabic" | "Tigrinya"    | :speaking  | :housing     | false
  signed          | "Two sign languages"     | "LSQ"         | :signing   | :computers   | false
  substitute      | "Hindi for Urdu"         | "Urdu"        | :speaking  | :jobs        | false
  after_work      | "After work"             | "Spanish"     | :speaking  | :forms       | false
  letter          | "A letter in Tamil"      | "Tamil"       | :reading   | :forms       | false
  private         | "A confidential matter"  | "Somali"      | :speaking  | :legal       | true
}

pub fn Example.draft(self, listed: Directory) -> Draft {
  Draft {
    language: listed.language_named(@language),
    mode: @mode,
    topic: @topic,
    is_confidential: @is_confidential,
    hours: if self == :after_work { [hours.evenings, hours.weekends] } else { [] },
  }
}
