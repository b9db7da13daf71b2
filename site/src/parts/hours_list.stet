// A request's hours in words, to go under its date in a table's cell.
import ../rules/hours { Stretch }
import ./words

pub view HoursList(stretches: List<Stretch>) {
  if stretches.is_empty() { return }

  <small class="visitor-hours">
    "Visitor’s hours: "
    for i, stretch in stretches key i { <span>{words.stretch(stretch)}</span> }
  </small>
}
