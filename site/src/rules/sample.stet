// A made-up season, so that the first visit has something to show. Each paddler has a true effect
// that the book never sees, and the times come from those, the tide and some luck.
import random
import time { Date }
import ./book { Book }
import ./comparison { race_seconds }
import ./lineup { Lineup, all_seats }
import ./paddler { PaddlerId, Sides }
import ./session { Direction, Meters, Session }
import ./stopwatch { Time }
import ./trial { Leg }

const fade = 0.15
const luck = 0.45

// The first twenty are the usual crew, in their seats.
const roster: List<(Text, Sides, F64)> = [
  ("Ka Ho", :left_only, 0.6), ("Winnie", :right_only, 0.5),
  ("Mei Ling", :left_only, 0.9), ("Chun Kit", :right_only, 0.3),
  ("Tsz Hin", :either, 0.2), ("Carmen", :right_only, -0.1),
  ("Fai", :left_only, 1.3), ("Bikash", :either, 1.1),
  ("Ho Yin", :left_only, -0.3), ("Marcus", :right_only, 0.7),
  ("Jasmine", :left_only, 0.0), ("Wai Man", :right_only, -0.9),
  ("Kelvin", :left_only, -1.1), ("Grace", :either, 0.4),
  ("Ah Keung", :left_only, 0.4), ("Lok Yi", :right_only, -0.2),
  ("Tom", :left_only, 0.3), ("Sze Wai", :right_only, 0.4),
  ("Ivy", :either, -0.5), ("Desmond", :right_only, 0.1),
  ("Priya", :left_only, 0.3), ("Siu Ming", :right_only, -0.1), ("Nok", :either, -0.3),
  ("Hei", :left_only, -1.3), ("Yan", :right_only, -1.2),
]

// Each swap is one trial, written as "who gets in > who gets out".
data SampleDay { note: Text, meters: Meters, pace: F64, tide: F64, swaps: List<Text> }

const days: List<SampleDay> = [
  SampleDay {
    note: "Stanley, flat calm",
    meters: 500,
    pace: 141.0,
    tide: 1.5,
    swaps: ["Priya,Siu Ming>Kelvin,Wai Man", "Hei,Yan>Tom,Sze Wai"],
  },
  SampleDay {
    note: "Strong ebb",
    meters: 500,
    pace: 143.0,
    tide: 8.0,
    swaps: ["Priya>Fai", "Siu Ming>Bikash"],
  },
  SampleDay {
    note: "Easterly, choppy",
    meters: 250,
    pace: 146.0,
    tide: -5.0,
    swaps: ["Nok>Kelvin", "Nok>Marcus"],
  },
  SampleDay {
    note: "Slack water",
    meters: 500,
    pace: 137.0,
    tide: 0.5,
    swaps: ["Priya>Ho Yin", "Siu Ming>Wai Man"],
  },
  SampleDay {
    note: "Amber rain",
    meters: 500,
    pace: 144.0,
    tide: -3.0,
    swaps: ["Nok>Mei Ling", "Siu Ming>Carmen"],
  },
  SampleDay {
    note: "Spring tide",
    meters: 500,
    pace: 139.0,
    tide: 10.0,
    swaps: ["Priya>Jasmine", "Hei,Yan>Tom,Sze Wai"],
  },
  SampleDay {
    note: "Hot and still",
    meters: 250,
    pace: 133.0,
    tide: 2.0,
    swaps: ["Nok>Grace", "Priya>Kelvin"],
  },
  SampleDay {
    note: "Ferry wash all morning",
    meters: 500,
    pace: 140.0,
    tide: -4.0,
    swaps: ["Siu Ming>Lok Yi", "Nok>Ivy"],
  },
  SampleDay {
    note: "Light southerly",
    meters: 500,
    pace: 135.0,
    tide: 3.0,
    swaps: ["Priya>Ah Keung", "Siu Ming>Desmond"],
  },
  SampleDay {
    note: "Flood tide",
    meters: 500,
    pace: 134.0,
    tide: -6.0,
    swaps: ["Nok>Chun Kit", "Priya>Tsz Hin"],
  },
]

pub fn sample_book() -> Book {
  var book = Book(), rng = random.new(4)
  book.is_sample = true
  for (name, sides, _) in roster {
    book.add_paddler(name, sides) catch _ { panic("the sample has a bad name") }
  }

  for week, day in days {
    sunday = Date.of(2026, 3, 29)?.plus_days(7 * week) else panic("the sample has a bad date")
    id = book.add_session(sunday)
    book.change_session(id, session => paddle(edit session, day, edit rng))
  }

  book
}

fn paddle(edit session: Session, day: SampleDay, edit rng: random.Rng) {
  session.note = day.note
  for swap in day.swaps {
    for leg in Leg.all {
      lineup = if leg.is_swapped { lineup_after(swap) } else { usual_lineup() }
      seconds_lost = fade * F64(session.pieces.size) + luck * rng.normal() - strength_of(lineup)
      id = session.add_piece(leg.direction, day.meters, lineup)
      session.change_piece(id, piece => piece.time = time_of(day, leg.direction, seconds_lost))
    }
  }
}

// The stopwatch is read to a tenth of a second.
fn time_of(day: SampleDay, direction: Direction, seconds_lost: F64) -> Time? {
  per_500_meters = day.pace + if direction == :out { day.tide } else { -day.tide }
  seconds = per_500_meters * F64(day.meters) / 500.0 * (seconds_lost / race_seconds).exp()
  Time.of(10 * try (seconds * 10.0).round().to_int())
}

fn strength_of(lineup: Lineup) -> F64 { lineup.aboard().sum(id => roster[Int(id) - 1].2) }

fn usual_lineup() -> Lineup {
  var lineup = Lineup.empty()
  for seat in all_seats { lineup.put(PaddlerId(seat + 1), seat) }
  lineup
}

fn lineup_after(swap: Str) -> Lineup {
  (incoming, some(outgoing)) = swap.cut('>') else panic("the sample has a bad swap")
  outgoing_names = outgoing.split(',').list()
  var lineup = usual_lineup()
  for at, name in incoming.split(',').list() {
    seat = lineup.seat_of(id_of(outgoing_names[at])) else panic("the sample swaps out a reserve")
    lineup.put(id_of(name), seat)
  }

  lineup
}

fn id_of(name: Str) -> PaddlerId {
  PaddlerId(
    (roster.find_where(entry => entry.0 == name) else panic("{name} isn't in the sample")) + 1
  )
}
