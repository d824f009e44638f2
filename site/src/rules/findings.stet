// What the book reports about its paddlers. There's a finding for each group, and never one for a
// paddler within a group.
import ./belief { Belief }
import ./book { Book }
import ./groups { Group, groups_of, was_swapped }
import ./outlook { Outlook }
import ./paddler { PaddlerId }

pub data Finding {
  members: List<PaddlerId>,
  // For a group, this is the average of its members.
  effect: Belief,
  // How many of the members are in the race crew.
  selected: Int,
}

spec fn to_report(book: Book, outlook: Outlook) -> [Group] {
  outlook.groups.filter(
    group => group.is_tested and any id in group.members { book.is_in_squad(id) }
  )
}

// The strongest comes first. A group is dropped once all of its members have left the squad.
pub fn findings_of(book: Book, outlook: Outlook) -> List<Finding> {
  claim every finding in result {
    any group in outlook.groups { group.members == finding.members }
  }

  // No group is missing or repeated.
  claim is_permutation(result.map(it => it.members), to_report(book, outlook).map(it => it.members))

  claim every finding in result {
    identical(finding.effect, outlook.estimate.average_effect(finding.members))
  }

  outlook.groups
    .filter(group => group.is_tested and group.members.any(id => book.is_in_squad(id)))
    .map(group => finding_for(group, outlook))
    .sorted_by(finding => -finding.effect.mean)
}

fn finding_for(group: Group, outlook: Outlook) -> Finding {
  Finding {
    members: group.members,
    effect: outlook.estimate.average_effect(group.members),
    selected: group.members.count(id => outlook.crew?.has(id) else false),
  }
}

pub fn untested_in(book: Book, outlook: Outlook) -> List<PaddlerId> {
  claim every id: PaddlerId {
    result.count_of(id)
      == if book.is_in_squad(id) { times_listed(id, outlook.groups, is_tested: false) } else { 0 }
  }

  untested = outlook.groups.filter(group => not group.is_tested).flat_map(group => group.members)
  prove every id: PaddlerId {
    untested.count_of(id) == times_listed(id, outlook.groups, is_tested: false)
  } by {
    untested_add_up(id, outlook.groups)
  }

  untested.filter(id => book.is_in_squad(id))
}

spec fn times_listed(id: PaddlerId, groups: [Group], is_tested: Bool) -> Int {
  groups.sum(group => if group.is_tested == is_tested { group.members.count_of(id) } else { 0 })
}

proof fn untested_add_up(id: PaddlerId, groups: [Group]) {
  claim groups.filter(group => not group.is_tested).flat_map(group => group.members).count_of(id)
    == times_listed(id, groups, is_tested: false)

  if not groups.is_empty() { untested_add_up(id, groups[..groups.size - 1]) }
}

// The Effects screen names everyone in the squad just once: in a finding if they've been swapped,
// and otherwise as not tested yet.
pub proof fn everyone_is_reported_once(book: Book, outlook: Outlook, id: PaddlerId) {
  require outlook.groups == groups_of(book.paddlers.map(paddler => paddler.id), book.sessions)
  require book.is_in_squad(id)

  claim if findings_of(book, outlook) returns findings {
    findings.sum(finding => finding.members.count_of(id)) == Int(was_swapped(id, book.sessions))
  }

  claim untested_in(book, outlook).count_of(id) == Int(not was_swapped(id, book.sessions))

  // The book lists them once, so one group has them, once. A finding is made for it if it's tested.
  ids = book.paddlers.map(paddler => paddler.id)
  prove ids.count_of(id) == 1
  prove outlook.groups.count(group => group.members.has(id)) == 1
  prove every group in outlook.groups { group.members.count_of(id) == Int(group.members.has(id)) }
  prove every group in outlook.groups {
    if group.members.has(id) { group.is_tested == was_swapped(id, book.sessions) }
  }

  prove times_listed(id, outlook.groups, is_tested: true) == Int(was_swapped(id, book.sessions))
  prove times_listed(id, outlook.groups, is_tested: false)
    == Int(not was_swapped(id, book.sessions))
  shown = to_report(book, outlook)
  prove shown.sum(group => group.members.count_of(id))
      == times_listed(id, outlook.groups, is_tested: true) by {
    sum_same(
      outlook.groups,
      group => if group.is_tested and any it in group.members { book.is_in_squad(it) } {
        group.members.count_of(id)
      } else {
        0
      },
      group => if group.is_tested == true { group.members.count_of(id) } else { 0 },
    )
  }

  if findings_of(book, outlook) returns findings {
    permutation_sum(
      findings.map(it => it.members),
      shown.map(it => it.members),
      members => members.count_of(id),
    )
  }
}
