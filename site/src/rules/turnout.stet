// What every crew is chosen from, whether it's for the race, a trial or a whole practice.
import ./book { Book }
import ./estimate { Estimate }
import ./habits { Habits, habits_of }
import ./paddler { Paddler }
import ./selection { ranked }

pub data Turnout {
  // The whole squad, in the order in which they're offered a seat.
  ranking: List<Paddler>,
  // Those of them who are coming to the next practice.
  present: List<Paddler>,
  habits: Habits,
}

pub fn Turnout.new(book: Book, estimate: Estimate) -> Turnout {
  claim every paddler in result.present {
    book.paddlers.has(paddler) and not paddler.is_away and not paddler.has_left
  }

  claim every paddler in book.paddlers {
    paddler.has_left or paddler.is_away or result.present.has(paddler)
  }

  ranking = ranked(book.squad(), estimate)
  present = ranking.filter(paddler => not paddler.is_away)
  Turnout { ranking, present, habits: habits_of(book.sessions_by_date()) }
}
