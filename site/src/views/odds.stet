// The odds on a close call, and what has to be said beside them.
import ../rules/paddler { Paddler }
import ../rules/selection { Call }
import ../store
import ../wording { names, percent }

pub view TugOfWar(call: Call) {
  live chance = (100.0 * call.advantage.chance_above_zero()).round() / 100.0

  <div class="sides">
    <p><strong>{percent(1.0 - @chance)}</strong> " {call.holder.name}"</p>
    <p>"{call.reserve.name} " <strong>{percent(@chance)}</strong></p>
  </div>
  <div class="tug" aria-hidden="true"><div style.width="{100.0 * (1.0 - @chance)}%"></div></div>
}

// Odds are about two single paddlers, so wherever they're given, say when there's no evidence about
// one of them alone.
pub fn caveats_about(call: Call) -> List<Text> {
  [call.holder, call.reserve].filter_map(rival => caveat_about(rival))
}

fn caveat_about(paddler: Paddler) -> Text? {
  group = try store.outlook.groups.first_where(it => it.members.has(paddler.id))
  if not group.is_tested { return "{paddler.name} hasn't been tested yet." }
  others = group.members.filter(id => id != paddler.id)
  if others.is_empty() { return none }
  "{paddler.name} has only been tested together with {names(store.book, others)}."
}
