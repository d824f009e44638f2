// If two paddlers have only ever got in and out together, nothing in the log says which of them
// made the difference. They're reported as one group until a swap splits them.
import ./comparison { Comparison, all_comparisons }
import ./paddler { PaddlerId }
import ./session { Session }

pub data Group {
  members: List<PaddlerId>,
  // The one group that's untested has everyone whom no comparison has moved in or out.
  is_tested: Bool,
}

// This is the rule as the brief words it.
spec fn were_always_together(a: PaddlerId, b: PaddlerId, sessions: [Session]) -> Bool {
  every session in sessions {
    every piece in session.pieces { piece.lineup.has(a) == piece.lineup.has(b) }
  }
}

// The groups go by this wider rule. Missing a whole session doesn't tell someone apart from the
// rest of their group, since sessions aren't compared.
fn are_inseparable(a: PaddlerId, b: PaddlerId, comparisons: [Comparison]) -> Bool {
  comparisons.all(comparison => comparison.shift(a) == comparison.shift(b))
}

pub fn groups_of(paddlers: [PaddlerId], sessions: [Session]) -> List<Group> {
  claim every paddler in paddlers {
    any group in result { group.members.has(paddler) }
  }

  // Paddlers who have always been in or out together are never reported apart.
  claim every group in result {
    every a in group.members {
      every b in paddlers {
        if were_always_together(a, b, sessions) { group.members.has(b) }
      }
    }
  }

  split(paddlers, all_comparisons(sessions))
}

fn split(paddlers: [PaddlerId], comparisons: [Comparison]) -> List<Group> {
  claim every paddler in paddlers {
    any group in result { group.members.has(paddler) }
  }

  // Two paddlers share a group exactly when no comparison has told them apart.
  claim every group in result {
    every a in group.members {
      every b in paddlers { group.members.has(b) == are_inseparable(a, b, comparisons) }
    }
  }

  // Nobody is in two groups.
  claim every i in 0..result.size {
    every j in 0..i {
      every paddler in result[i].members { not result[j].members.has(paddler) }
    }
  }

  var groups = List<Group>()
  for paddler in paddlers {
    if groups.any(group => group.members.has(paddler)) { continue }
    groups.push(Group {
      members: paddlers.filter(other => are_inseparable(paddler, other, comparisons)),
      is_tested: comparisons.any(comparison => comparison.shift(paddler) != 0),
    })
  }

  groups
}
