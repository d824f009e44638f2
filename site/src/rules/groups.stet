// If two paddlers have only ever got in and out together, nothing in the log says which of them
// made the difference. They're reported as one group until a swap splits them.
import ./comparison { Comparison, all_comparisons, any_like_pair, comparisons_are_the_like_pairs }
import ./paddler { PaddlerId }
import ./session { Session }

pub data Group {
  members: List<PaddlerId>,
  // The one group that's untested has everyone whom no comparison has moved in or out.
  is_tested: Bool,
}

// This is the rule as the brief words it.
spec fn were_always_together(a: PaddlerId, b: PaddlerId, sessions: [Session]) -> Bool {
  every session in sessions {
    every piece in session.pieces { piece.lineup.has(a) == piece.lineup.has(b) }
  }
}

// The groups go by this wider rule. Missing a whole session doesn't tell someone apart from the
// rest of their group, since sessions aren't compared.
fn are_inseparable(a: PaddlerId, b: PaddlerId, comparisons: [Comparison]) -> Bool {
  comparisons.all(comparison => comparison.shift(a) == comparison.shift(b))
}

// Whether some session has two pieces to compare between which the one did what the other didn't.
pub spec fn were_told_apart(a: PaddlerId, b: PaddlerId, sessions: [Session]) -> Bool {
  any_like_pair(sessions, a, b, (shift_a, shift_b) => shift_a != shift_b)
}

// Whether some session has two pieces to compare, with the paddler in just one of them.
pub spec fn was_swapped(paddler: PaddlerId, sessions: [Session]) -> Bool {
  any_like_pair(sessions, paddler, paddler, (shift, _) => shift != 0)
}

// Everyone is in just one group, and each group lists some of the paddlers, as often as they're
// given.
pub spec fn is_partition(groups: [Group], paddlers: [PaddlerId]) -> Bool {
  (every paddler in paddlers { groups.count(group => group.members.has(paddler)) == 1 })
    and every group in groups {
      not group.members.is_empty() and every member in group.members {
        group.members.count_of(member) == paddlers.count_of(member)
      }
    }
}

pub fn groups_of(paddlers: [PaddlerId], sessions: [Session]) -> List<Group> {
  claim is_partition(result, paddlers)

  // Paddlers who have always been in or out together are never reported apart.
  claim every group in result {
    every a in group.members {
      every b in paddlers {
        if were_always_together(a, b, sessions) { group.members.has(b) }
      }
    }
  }

  // A swap splits a group, and nothing else does.
  claim every group in result {
    every a in group.members {
      every b in paddlers { group.members.has(b) == not were_told_apart(a, b, sessions) }
    }
  }

  claim every group in result {
    every member in group.members { group.is_tested == was_swapped(member, sessions) }
  }

  comparisons = all_comparisons(sessions)
  prove every a in paddlers {
    every b in paddlers {
      are_inseparable(a, b, comparisons) == not were_told_apart(a, b, sessions)
    }
  } by {
    comparisons_are_the_like_pairs(sessions, a, b, (shift_a, shift_b) => shift_a != shift_b)
  }

  prove every a in paddlers {
    comparisons.any(it => it.shift(a) != 0) == was_swapped(a, sessions)
  } by {
    comparisons_are_the_like_pairs(sessions, a, a, (shift, _) => shift != 0)
  }

  split(paddlers, comparisons)
}

fn split(paddlers: [PaddlerId], comparisons: [Comparison]) -> List<Group> {
  claim is_partition(result, paddlers)

  // Two paddlers share a group exactly when no comparison has told them apart.
  claim every group in result {
    every a in group.members {
      every b in paddlers { group.members.has(b) == are_inseparable(a, b, comparisons) }
    }
  }

  claim every group in result {
    every member in group.members {
      group.is_tested == any comparison in comparisons { comparison.shift(member) != 0 }
    }
  }

  // Nobody is in two groups.
  claim every i in 0..result.size {
    every j in 0..i {
      every paddler in result[i].members { not result[j].members.has(paddler) }
    }
  }

  var groups = List<Group>()
  for at, paddler in paddlers {
    invariant every done in paddlers[..at] {
      any group in groups { group.members.has(done) }
    }

    invariant every each in paddlers { groups.count(group => group.members.has(each)) <= 1 }
    invariant every group in groups {
      every a in group.members {
        every b in paddlers { group.members.has(b) == are_inseparable(a, b, comparisons) }
      }
    }

    if groups.any(group => group.members.has(paddler)) { continue }
    groups.push(Group {
      members: paddlers.filter(other => are_inseparable(paddler, other, comparisons)),
      is_tested: comparisons.any(comparison => comparison.shift(paddler) != 0),
    })
  }

  groups
}
