// Decides when a field is saved. Its own `on.change` does the saving, but the browser sends that
// too soon in some cases, and never in others. This puts those right, for any field that has an id.
//
// A field becomes unsaved at its first key, and typing/field.stet keeps track of that. It stays so
// until one of these happens:
//
// - The coach presses Enter or moves the focus. The browser sends the change of a text field. For a
//   date or a select, typing/keys.stet has held the browser's changes back, and sends one now.
// - The coach presses something that isn't a field. typing/presses.stet saves as they let go.
// - The coach goes back, reloads or hides the page. typing/leaving.stet saves first.
// - The coach uses a shortcut, whose handler awaits `field.save_and_wait`.
import ./typing/field
import ./typing/keys
import ./typing/leaving
import ./typing/presses

// Draw this once, around the whole page.
pub view SavingFields(children: view(), ...div) {
  <div
    ...
    on.mount={
      keys.listen()
      presses.listen()
    }
    on.input={
      field.mark_unsaved()
      leaving.remember_address()
    }
    on.change={field.mark_saved()}
    on.focusout={field.mark_saved()}
  >
    children()
  </div>
}
