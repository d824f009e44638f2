// What the book reports about its paddlers. There's a finding for each group, and never one for a
// paddler within a group.
import ./belief { Belief }
import ./book { Book }
import ./groups { Group }
import ./outlook { Outlook }
import ./paddler { PaddlerId }

pub data Finding {
  members: List<PaddlerId>,
  // For a group, this is the average of its members.
  effect: Belief,
  // How many of the members are in the race crew.
  selected: Int,
}

// The strongest comes first. A group is dropped once all of its members have left the squad.
pub fn findings_of(book: Book, outlook: Outlook) -> List<Finding> {
  claim every finding in result {
    any group in outlook.groups { group.members == finding.members }
  }

  claim every finding in result {
    identical(finding.effect, outlook.estimate.average_effect(finding.members))
  }

  outlook.groups
    .filter(group => group.is_tested and group.members.any(id => book.is_in_squad(id)))
    .map(group => finding_for(group, outlook))
    .sorted_by(finding => -finding.effect.mean)
}

fn finding_for(group: Group, outlook: Outlook) -> Finding {
  Finding {
    members: group.members,
    effect: outlook.estimate.average_effect(group.members),
    selected: group.members.count(id => outlook.crew?.has(id) else false),
  }
}

pub fn untested_in(book: Book, outlook: Outlook) -> List<PaddlerId> {
  outlook.groups
    .filter(group => not group.is_tested)
    .flat_map(group => group.members.filter(id => book.is_in_squad(id)))
}
