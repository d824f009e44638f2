// The proof that no piece of a suggestion is lopsided, or has someone on the wrong side or away.
import ./book { Book }
import ./crew { Crew }
import ./lineup { Lineup, row_count }
import ./outlook { Outlook, can_turn_out }
import ./paddler { PaddlerId, Sides }
import ./planner { practice_for }
import ./session { Piece }
import ./trial { Trial }
import ./trips { Trips }

// This is the brief's rule about sides, said of a lineup in the log and of the squad list. It uses
// none of the helpers that seat a crew.
spec fn is_fit_to_paddle(lineup: Lineup, book: Book) -> Bool {
  every row in 0..row_count {
    match (lineup.seats[2 * row], lineup.seats[2 * row + 1]) {
      (none, none) => true
      (some(left), some(right)) =>
        can_come(left, :right_only, book) and can_come(right, :left_only, book)
      else => false
    }
  }
}

spec fn can_come(id: PaddlerId, wrong_side: Sides, book: Book) -> Bool {
  any paddler in book.paddlers {
    paddler.id == id
      and paddler.sides != wrong_side
      and not paddler.is_away
      and not paddler.has_left
  }
}

// Every piece of a trial keeps that rule, whether it's newly logged or was waiting in the log.
pub proof fn a_suggested_trial_is_fit_to_paddle(book: Book, rank: Int, pieces: [Piece]) {
  claim if Outlook(book).trials.get(rank) is some(trial) and trial.is_laid_out_as(pieces) {
    every piece in pieces { is_fit_to_paddle(piece.lineup, book) }
  }

  trial = Outlook(book).trials.get(rank) else return
  if not trial.is_laid_out_as(pieces) { return }
  prove every piece in pieces { is_fit_to_paddle(piece.lineup, book) } by {
    a_crew_is_fit_to_paddle(trial.before, piece.lineup, book)

    // The second and third pieces have the other crew.
    a_crew_is_fit_to_paddle(trial.after, piece.lineup, book)
  }
}

// The same goes for a whole practice, whichever swap comes first.
pub proof fn a_suggested_practice_is_fit_to_paddle(
  first: Trial,
  trips: Trips,
  book: Book,
  outlook: Outlook,
  pieces: [Piece],
) {
  claim if practice_for(first, trips, book, outlook) is some(practice)
      and practice.is_laid_out_as(pieces) {
    every piece in pieces { is_fit_to_paddle(piece.lineup, book) }
  }

  practice = practice_for(first, trips, book, outlook) else return
  if not practice.is_laid_out_as(pieces) { return }
  prove every at, piece in pieces { is_fit_to_paddle(piece.lineup, book) } by {
    if practice.crew(at / 2 + 1) returns crew { a_crew_is_fit_to_paddle(crew, piece.lineup, book) }
  }
}

proof fn a_crew_is_fit_to_paddle(crew: Crew, lineup: Lineup, book: Book) {
  claim if can_turn_out(crew, book) and crew.is_seated_in(lineup) { is_fit_to_paddle(lineup, book) }
}
