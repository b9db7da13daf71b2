// A day's visits, as they're printed for the staff room.
import extra/text_order
import ./bookings { Booking }
import ./day_plan
import ./desk { Desk, RequestId }
import ./directory { Directory }
import ./helpers { Topic }
import ./languages { Mode }
import ./ticks { Now, Tick, day_of }

pub data About { topic: Topic, note: Text }

pub data Line {
  key id: RequestId,
  start: Tick,
  end: Tick,
  language: Text,
  mode: Mode,
  // A confidential visit has none, since helpers who aren't approved read the sheet too.
  about: About?,
  first_helper: Text,  // In a relay, the one who interprets.
  second_helper: Text?,
}

pub data Tally { key topic: Topic, visits: Size }

// `left_out` is the number of confidential visits, which are in no tally.
pub data Sheet { lines: List<Line>, tallies: List<Tally>, left_out: Size }

pub fn for_day(desk: Desk, day: Int, now: Now) -> Sheet {
  claim every id, booking in desk.bookings {
    if is_due(booking, day, now) {
      any line in result.lines { line.id == id }
    }
  }

  claim every line in result.lines { is_for_a_due_visit(line, desk, day, now) }
  claim every j in 0..result.lines.size {
    every i in 0..j { result.lines[i].id != result.lines[j].id }
  }

  claim every i in 1..result.lines.size {
    (a, b) = (result.lines[i - 1], result.lines[i])
    a.start < b.start
      or (a.start == b.start
        and text_order.sort_key(a.first_helper) <= text_order.sort_key(b.first_helper))
  }

  // The foot follows from the lines alone, so it can't give away what they leave out.
  claim result.tallies == tallies(result.lines)
  claim result.left_out == result.lines.count(it => it.about is none)

  var lines = List<Line>()
  for id, booking in desk.bookings {
    invariant every line in lines {
      not _rest.has(line.id) and is_for_a_due_visit(line, desk, day, now)
    }

    invariant every j in 0..lines.size {
      every i in 0..j { lines[i].id != lines[j].id }
    }

    span = day_plan.visit_span(booking, day)
    if span.from < span.to and booking.end() > now.tick() {
      lines.push(line_for(desk.directory, id, booking))
    }
  }

  lines.sort_by(it => (it.start, text_order.sort_key(it.first_helper)))
  Sheet { tallies: tallies(lines), left_out: lines.count(it => it.about is none), lines }
}

fn line_for(listed: Directory, id: RequestId, booking: Booking) -> Line {
  request = booking.request
  Line {
    id,
    start: booking.start,
    end: booking.end(),
    language: listed.language_name(request.language),
    mode: request.mode,
    about: if request.is_confidential {
      none
    } else {
      About { topic: request.topic, note: request.note }
    },
    first_helper: listed.helper_name(booking.team.interpreter()),
    second_helper: if booking.team is :relay(_, adviser) {
      listed.helper_name(adviser)
    } else {
      none
    },
  }
}

fn tallies(lines: [Line]) -> List<Tally> {
  claim every tally in result {
    tally.visits == lines.count(it => it.about?.topic == tally.topic) and tally.visits > 0
  }

  claim every line in lines {
    if line.about is some(about) {
      any tally in result { tally.topic == about.topic }
    }
  }

  claim every j in 0..result.size {
    every i in 0..j { result[i].topic != result[j].topic }
  }

  claim every i in 1..result.size {
    (a, b) = (result[i - 1], result[i])
    a.visits > b.visits or (a.visits == b.visits and a.topic.label <= b.topic.label)
  }

  Topic.all
    .map(topic => Tally { topic, visits: lines.count(it => it.about?.topic == topic) })
    .filter(it => it.visits > 0)
    .sorted_by(it => (-it.visits, it.topic.label))
}

// The rest of this file says what the code above has to mean. It's used only in claims.

// Some quarter of an hour of the visit is on that day, and its last minute hasn't passed.
spec fn is_due(booking: Booking, day: Int, now: Now) -> Bool {
  end = booking.start + booking.request.length
  day_of(booking.start) <= day <= day_of(end - 1) and end * 15 > now.day * 1440 + now.minute
}

spec fn is_for_a_due_visit(line: Line, desk: Desk, day: Int, now: Now) -> Bool {
  desk.bookings.get(line.id) is some(booking)
    and is_due(booking, day, now)
    and is_true_line(line, desk.directory, booking)
}

spec fn is_true_line(line: Line, listed: Directory, booking: Booking) -> Bool {
  request = booking.request
  line.start == booking.start
    and line.end == booking.start + request.length
    and (if listed.languages.get(request.language) is some(it) { line.language == it.name })
    and line.mode == request.mode
    and match line.about {
      none => request.is_confidential
      some(about) =>
        not request.is_confidential and about.topic == request.topic and about.note == request.note
    }
    and match booking.team {
      :alone(id) => line.first_helper == listed.helpers[id].name and line.second_helper is none
      :relay(interpreter, adviser) => line.first_helper == listed.helpers[interpreter].name
        and line.second_helper == listed.helpers[adviser].name
    }
}
