// The page's frame, with the links to its screens.
import icons { Icon }
import router
import site
import widgets/dialog
import widgets/shortcuts
import widgets/toasts
import widgets/tooltips
import ./rules/book { Book }
import ./screens { Screen }
import ./store
import ./typing { SavingFields }
import ./typing/field
import ./views/effects { Effects }
import ./views/next_swap { NextSwap }
import ./views/safekeeping { UnreadableNotice, replace_with }
import ./views/session_list { SessionList }
import ./views/session_screen { SessionScreen }
import ./views/set_aside { SetAsideNotice }
import ./views/squad { Squad }

const config = site.Config { base: "./" }

type Shortcut = undo | redo

const commands: List<shortcuts.Command<Shortcut>> = [
  shortcuts.Command { id: :undo, label: "Undo", keys: "mod+z" },
  shortcuts.Command { id: :redo, label: "Redo", keys: "mod+shift+z" },
]

view Page() {
  var listener = shortcuts.Listener()

  <SavingFields
    class="shell"
    on.keydown={
      shortcut = @listener.press(event, commands) else return
      await field.save_and_wait()
      match shortcut {
        :undo => store.undo()
        :redo => store.redo()
      }
    }
  >
    <title>"{screens.current.label} · Dragon Boat Trial Book"</title>
    <TopBar/>
    <main class="flow">
      if store.is_unreadable {
        <UnreadableNotice/>
      } else if store.book.is_sample {
        <SampleNotice/>
      }
      if screens.current is :swap | :effects { <SetAsideNotice/> }
      match screens.current {
        :swap => <NextSwap/>
        :effects => <Effects/>
        :log => if screens.open_session is some(id) {
          <SessionScreen id={id} key={id}/>
        } else {
          <SessionList/>
        }
        :squad => <Squad/>
      }
    </main>
    <dialog.ConfirmDialog/>
    <toasts.ToastList/>
    <tooltips.Tooltips/>
  </SavingFields>
}

view TopBar() {
  <header>
    <a class="brand" href={Screen.swap.address()}>
      <span class="seal" aria-hidden="true"><Icon name={icons.drum}/></span>
      "Dragon Boat Trial Book"
    </a>
    <nav>
      for screen in Screen.all {
        <a href={screen.address()} aria-current={if screen == screens.current { "page" }}>
          match screen {
            :swap => <Icon name={icons.arrow_left_right}/>
            :effects => <Icon name={icons.chart_no_axes_gantt}/>
            :log => <Icon name={icons.timer}/>
            :squad => <Icon name={icons.users}/>
          }
          {screen.label}
        </a>
      }
    </nav>
    <div class="row history">
      <button
        class="ghost icon"
        aria-label="Undo the last change"
        data-tip="Undo"
        disabled={not store.can_undo}
        on.click={store.undo()}
      >
        <Icon name={icons.undo_2}/>
      </button>
      <button
        class="ghost icon"
        aria-label="Redo"
        data-tip="Redo"
        disabled={not store.can_redo}
        on.click={store.redo()}
      >
        <Icon name={icons.redo_2}/>
      </button>
    </div>
  </header>
}

view SampleNotice() {
  fn start_afresh() {
    if await replace_with(Book(), "an empty book") { router.push(Screen.squad.address()) }
  }

  <div class="sample-notice">
    <p>
      <strong>"This is a made-up season."</strong>
      " Log timed pieces with changing crews, and the book works out who moves the boat."
    </p>
    <button class="small" on.click={await start_afresh()}>"Start my own book"</button>
  </div>
}
