// The sample branch's recent requests, dated from the day that it's opened.
import ../rules/desk { Desk, Unmet }
import ../rules/helpers { Topic }
import ../rules/languages { Mode }
import ../rules/requests { Request }
import ../rules/search
import ../rules/ticks { Day, ticks_per_hour }
import ./people

// A request as it's easiest to write one.
data Sketch {
  language: Str,
  mode: Mode = :speaking,
  topic: Topic,
  day: Int,  // Counted from today.
  hour: Int = 9,
  is_confidential: Bool = false,
  note: Str = "",
}

fn sketches() -> List<Sketch> {
  [
    Sketch { language: "Rohingya", topic: :settlement, day: -19, note: "Family of five" },
    Sketch { language: "Tamil", mode: :reading, topic: :forms, day: -17, note: "Pension letter" },
    Sketch { language: "Rohingya", topic: :school, day: -15 },
    Sketch { language: "Tibetan", topic: :jobs, day: -12 },
    Sketch { language: "Chittagonian", topic: :housing, day: -10 },
    Sketch { language: "Tamil", mode: :reading, topic: :housing, day: -9, note: "Lease renewal" },
    Sketch { language: "Tamil", topic: :legal, day: -8, is_confidential: true, note: "Mrs. K." },
    Sketch { language: "Rohingya", topic: :health, day: -3 },
    Sketch { language: "Urdu", mode: :reading, topic: :forms, day: -1, note: "Citizenship form" },
    Sketch {
      language: "Spanish",
      topic: :school,
      day: 0,
      hour: 10,
      note: "Ana, school registration",
    },
    Sketch {
      language: "Cantonese",
      topic: :computers,
      day: 0,
      hour: 14,
      note: "Mr. Wong, new tablet",
    },
    Sketch { language: "Arabic", topic: :forms, day: 0, hour: 12, note: "Health card renewal" },
    Sketch {
      language: "Somali",
      topic: :health,
      day: 0,
      hour: 15,
      is_confidential: true,
      note: "Amina",
    },
    Sketch { language: "Gujarati", topic: :jobs, day: 0, hour: 15, note: "Résumé review" },
    Sketch { language: "LSQ", mode: :signing, topic: :jobs, day: 1, note: "Marc, job application" },
  ]
}

// Each request goes through the real search, and is booked or goes unmet as it would have.
pub fn sample_desk(today: Day) -> Desk {
  var desk = Desk(people.sample_directory())
  for sketch in sketches() {
    request = Request {
      language: people.id_of(desk.directory, sketch.language),
      mode: sketch.mode,
      topic: sketch.topic,
      needs: :good,
      is_confidential: sketch.is_confidential,
      length: 4,
      first_day: today + sketch.day,
      not_before: sketch.hour * ticks_per_hour,
      days: 7,
      note: sketch.note,
    }

    if search.offers(desk, request).first() is some(offer) {
      _ = desk.book(offer.booking)
    } else {
      _ = desk.record_unmet(Unmet { request })
    }
  }

  desk
}

test "the sample has the same visits booked and unmet, whichever day it's opened on" {
  for today in 20_878..20_885 {
    desk = sample_desk(today)
    expect (desk.directory.helpers.size, desk.bookings.size, desk.unmet.size) == (14, 6, 9)
  }
}
