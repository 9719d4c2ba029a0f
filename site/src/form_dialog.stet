// What the dialogs that save something share.
import widgets/dialog

// A form in a dialog, which ends with Cancel and the button that sends it. Its other attributes go
// to the form. Unless it's `dismissible`, Escape and a click outside do nothing.
pub view FormDialog(
  label: Str,
  accept: Str,
  dismissible: Bool = true,
  on.close,
  children: view(),
  ...form,
) {
  <dialog.Dialog aria-label={label} on.close={if dismissible { on.close() }}>
    <form ...>
      children()
      <footer>
        <button type="button" on.click={on.close()}>"Cancel"</button>
        <button class="primary">{accept}</button>
      </footer>
    </form>
  </dialog.Dialog>
}
