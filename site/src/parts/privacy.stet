// The screen may be in sight of helpers who aren't approved, so lists cover up the topic and the
// note of a confidential request until they're asked for.
import icons { Icon }
import widgets/dialog
import ../rules/requests { Request }

// What a list may say about a request. It's all that the list's search can find, too.
pub data Details { topic: Text, note: Text, is_confidential: Bool }

pub fn is_covered(request: Request, is_revealed: Bool) -> Bool {
  request.is_confidential and not is_revealed
}

// The request form shows the topic and the note, so this asks first if they're covered.
pub fn may_open(request: Request, is_revealed: Bool, doing: Str) -> Bool {
  not is_covered(request, is_revealed)
    or await dialog.confirm(
      "Show this confidential request?",
      detail: "{doing} puts its topic and note on the screen.",
      accept: "Show it",
      decline: "Keep it covered",
    )
}

pub fn details(request: Request, is_revealed: Bool) -> Details {
  claim if request.is_confidential and not is_revealed { result.topic == "" and result.note == "" }

  if is_covered(request, is_revealed) {
    return Details { topic: "", note: "", is_confidential: true }
  }

  Details {
    topic: request.topic.label,
    note: request.note,
    is_confidential: request.is_confidential,
  }
}

pub view DetailsCell(about: Details) {
  <div class="two-lines">
    if about.is_confidential {
      <span class="badge"><Icon name={icons.lock}/>"Confidential"</span>
    }
    if not about.topic.is_empty() { <span>{about.topic}</span> }
    if not about.note.is_empty() { <small>{about.note}</small> }
  </div>
}

// While it's on, printing.css keeps the page off paper.
pub view RevealSwitch(edit is_revealed: Bool) {
  <label data-confidential={if @is_revealed { "" }}>
    <input type="checkbox" role="switch" checked={edit @is_revealed}/>
    "Show confidential details"
  </label>
}
