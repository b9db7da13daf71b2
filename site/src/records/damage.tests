// A backup can be mended by hand, so any number in it may be wrong.
import json
import ../parts/words
import ../rules/day_plan
import ../rules/fixtures { monday }
import ../rules/recruiting
import ../rules/ticks { on_the_wall, tick_at }
import ../sample/branch
import ../state/store { Saved }

const backup = json.encode(Saved { desk: branch.sample_desk(monday), is_sample: false })
const odd_numbers = [-1, 0, 1, 96, 2_932_896, 1_803_906_000_000, Int.min_value(), Int.max_value()]

fn with_number_replaced(text: Str, which: Int, number: Int) -> Text {
  starts = List
    .filled_by(text.size - 1, i => i + 1)
    .filter(at => text[at].is_digit() and text[at - 1] == ':')
  from = starts[which % starts.size]
  to = text.bytes.skip(from, ascii_set("0123456789"))
  "{text[..from]}{number}{text[to..]}"
}

test "a backup with a wrong number is refused, or can be shown and tidied" (which: u16, odd: u8) {
  damaged = with_number_replaced(backup, which, odd_numbers[odd % odd_numbers.size])
  var desk = (json.try_decode<Saved>(damaged) else return).desk
  for review in recruiting.reviews(desk, tick_at(monday, 36)) {
    expect not words.day(review.unmet.request.first_day, monday).is_empty()
    _ = on_the_wall(review.unmet.request.opens())
  }

  _ = day_plan.span_shown(desk, day_plan.on_duty(desk, monday), monday)
  desk.forget_visits_before(tick_at(monday + 7, 0))
  expect json.try_decode<Saved>(json.encode(Saved { desk, is_sample: false })) is not none
}
