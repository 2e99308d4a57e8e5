// A dialog with a form or a message in it. Once anything has been entered, Escape and a click
// outside ask before they close it. The form's own buttons close it without asking.
import widgets/dialog { AlertDialog, Dialog }

// It notices entries in its fields by itself, so `is_changed` is only for what a button has
// changed. A click outside a form that `is_long` does nothing.
pub view FormDialog(
  label: Str,
  is_roomy: Bool = false,
  is_long: Bool = false,
  is_changed: Bool = false,
  children: view(),
  on.close,
) {
  var has_entry = false
  var is_asking = false

  // A blank date sends no input event until all of it has been typed.
  fn notice_digit(press: KeyEvent) {
    if press.in_text_field and press.key.to_int() is not none { @has_entry = true }
  }

  fn close_or_ask() {
    if @has_entry or is_changed { @is_asking = true } else { on.close() }
  }

  // `on.close` hears both Escape and a click outside, and `on.cancel` only Escape.
  <Dialog
    role={if is_long { "alertdialog" }}
    aria-label={label}
    class.roomy={is_roomy}
    on.input={@has_entry = true}
    on.keydown={notice_digit(event)}
    on.close={if not is_long { close_or_ask() }}
    on.cancel={if is_long { close_or_ask() }}
  >
    children()
  </Dialog>
  if @is_asking {
    // Chromium may send one Escape to both dialogs, which would ask again, so this takes the key.
    <AlertDialog
      aria-label="Discard your changes?"
      on.keydown.escape.prevent={@is_asking = false}
      on.close={@is_asking = false}
    >
      <div class="stack">
        <h2>"Discard your changes?"</h2>
        <p>"What you've entered will be lost."</p>
        <footer class="actions">
          <button type="button" on.click={on.close()}>"Discard"</button>
          <button type="button" class="primary" autofocus on.click={@is_asking = false}>
            "Keep editing"
          </button>
        </footer>
      </div>
    </AlertDialog>
  }
}
