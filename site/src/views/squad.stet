// The squad list, where paddlers are added and their sides are set.
import fields
import icons { Icon }
import storage
import extra/data_table
import widgets/toasts
import ../rules/book { NameProblem, Rows }
import ../rules/lineup { row_count }
import ../rules/paddler { Paddler, PaddlerId, Side, Sides }
import ../store
import ./safekeeping { Safekeeping }

pub data Member { id: Int, name: Text, sides: Sides, pieces: Int }
pub Member is fields.Fields

pub view Squad() {
  live squad = store.book.squad()
  live tally =
    Sides.all.map(sides => "{@squad.count(it => it.sides == sides)} {sides.label.lower_ascii()}")

  <header>
    <hgroup>
      <h1>"Squad"</h1>
      <p class="tally">"{@squad.size.with_noun("paddler", "paddlers")}: {@tally.join(", ")}"</p>
    </hgroup>
  </header>
  <div class="squad">
    <AddPaddlers/>
    <div class="stack roll">
      <SquadTable/>
      <FormerPaddlers/>
    </div>
    <div class="stack">
      <RaceSeats/>
      <Safekeeping/>
    </div>
  </div>
}

view AddPaddlers() {
  // A long list takes a while to type, so it's kept until it has been added.
  live names = storage.slot("new-names", "")
  var sides = Sides.either
  var problem: Text? = none

  fn add() {
    (list, chosen) = (copy @names.value, @sides)
    store.change(book => book.add_paddlers(list, chosen)) catch refusal {
      @problem = explain(refusal)
      return
    }

    @names.set("")
    @problem = none
    Window.focus("new-names")
  }

  <form class="card" on.submit={add()}>
    <h2>"Add paddlers"</h2>
    <label>
      "Names"
      <textarea
        id="new-names"
        placeholder="One on each line, or with commas between"
        value={@names.value}
        on.input={
          @names.set(value)
          @problem = none
        }
      ></textarea>
    </label>
    <label>
      "Side they can paddle"
      <select value={edit @sides}>
        for choice in Sides.all { <option value={choice.name}>{choice.label}</option> }
      </select>
    </label>
    if @problem is some(message) { <p class="danger" role="alert">{message}</p> }
    <footer><button class="primary">"Add to the squad"</button></footer>
  </form>
}

fn explain(problem: NameProblem) -> Text {
  match problem {
    :blank => "A paddler needs a name."
    :taken(name) => "“{name}” would be in the book twice. Add an initial to tell them apart."
  }
}

view RaceSeats() {
  fn set_rows(rows: Rows) { store.change(book => book.race_rows = rows) }

  <div class="card stack">
    <h2>"The race"</h2>
    <label>
      "Seats to fill"
      <select id="seats" value={store.book.race_rows} on.change={set_rows(value)}>
        for rows in reverse 1..=row_count { <option value="{rows}">"{2 * rows} seats"</option> }
      </select>
    </label>
    <small class="muted">"A standard boat has 20, a small one 10."</small>
    for side in Side.all { <StrokeChoice side={side}/> }
    <small class="muted">"A stroke keeps their seat in row 1, whatever their effect."</small>
  </div>
}

view StrokeChoice(side: Side) {
  live able = store.book.squad().filter(paddler => paddler.can_be_stroke(side))

  <label class="{side.name}-stroke">
    "{side.label} stroke"
    <select
      id="stroke-{side.name}"
      value={store.book.stroke(side)?.id}
      on.change={name_stroke(side, value)}
    >
      <option value="">"Nobody"</option>
      for paddler in @able { <option value="{Int(paddler.id)}">{paddler.name}</option> }
    </select>
  </label>
}

fn name_stroke(side: Side, id: PaddlerId?) { store.change(book => book.name_stroke(side, id)) }

view SquadTable() {
  live lineups = store.book.counted_lineups()
  live members = store.book.squad().map(paddler => Member {
    id: Int(paddler.id),
    name: paddler.name,
    sides: paddler.sides,
    pieces: @lineups.count(lineup => lineup.has(paddler.id)),
  })

  live columns = [
    data_table.column("name", "Name"),
    data_table.column("sides", "Side"),
    data_table.column("pieces", "Pieces"),
    data_table.actions_column("Remove"),
  ]
  live table = data_table.table(@members, member => "{member.id}", @columns, is_paged: false)

  <data_table.Table
    table={@table}
    label="Squad list"
    empty="Nobody yet. Add your paddlers to begin."
    cards={false}
    class="members"
  >
    view cell(member, field) {
      id = PaddlerId(member.id)
      match field {
        "name" => <input
          id="name-{member.id}"
          class="name"
          aria-label="Name of {member.name}"
          value={member.name}
          on.change={rename(id, value)}
        />
        "sides" => <SideChoice member={member}/>
        "pieces" => <span class="piece-count">"{member.pieces}"</span>
        else => <button class="ghost icon" aria-label="Remove {member.name}" on.click={remove(id)}>
          <Icon name={icons.user_minus}/>
        </button>
      }
    }
  </data_table.Table>
}

view SideChoice(member: Member) {
  <div class="segmented" role="group" aria-label="Side of {member.name}">
    for sides in Sides.all {
      <button
        class="small"
        aria-label="{member.name}: {sides.label}"
        aria-pressed={member.sides == sides}
        on.click={set_sides(PaddlerId(member.id), sides)}
      >
        <span class="wide-only">{sides.label}</span>
        <span class="narrow-only">{sides.label.first_bytes(1)}</span>
      </button>
    }
  </div>
}

fn set_sides(id: PaddlerId, sides: Sides) {
  paddler = copy (store.book.paddler(id) else return)
  if paddler.stroke is some(side) and not Paddler { ..paddler, sides }.can_paddle(side) {
    notice = "{paddler.name} is no longer the {side.name} stroke."
    store.change_with_notice(notice, book => book.set_sides(id, sides))
  } else {
    store.change(book => book.set_sides(id, sides))
  }
}

fn rename(id: PaddlerId, name: Str) {
  store.change(book => book.rename(id, name)) catch refusal {
    toasts.show(explain(refusal), kind: :error)
  }
}

fn remove(id: PaddlerId) {
  name = store.book.name_of(id)
  store.change_with_notice("Removed {name} from the squad.", book => book.remove_paddler(id))
}

view FormerPaddlers() {
  live former = store.book.paddlers.filter(paddler => paddler.has_left)

  fn bring_back(id: PaddlerId) { store.change(book => book.bring_back(id)) }

  if not @former.is_empty() {
    <section class="stack">
      <h2>"No longer in the squad"</h2>
      <p class="muted">"They're never selected, but their pieces still count."</p>
      <div class="row">
        for paddler in @former {
          <button class="small" on.click={bring_back(paddler.id)}>
            "Bring back {paddler.name}"
          </button>
        }
      </div>
    </section>
  }
}
