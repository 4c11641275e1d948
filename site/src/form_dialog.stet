// A dialog around a form. Escape or a click outside is easy to do by accident, so it asks before
// either of them discards what was typed.
import form_state
import page
import widgets/dialog

// The children are the fields, and attributes such as `on.submit` and `edits` go to the form.
// A screen reader calls the dialog by its `label`, or else its heading. `other_button` goes before
// Cancel.
pub view FormDialog(
  heading: Str,
  label: Str? = none,
  submit_label: view(),
  other_button: view(),
  on.close,
  children: view(),
  ...form,
) {
  var form_id: HtmlName = "form-{page.uuid()}"

  action dismiss() {
    skip if running

    if not form_state.is_dirty(@form_id)
        or await dialog.confirm(
          "Discard what you've entered?",
          accept: "Discard",
          decline: "Keep editing",
          is_destructive: true,
        ) {
      await on.close()
    }
  }

  <dialog.Dialog aria-label={label else heading} on.close={dismiss()}>
    <form id={@form_id} ...>
      <h2>{heading}</h2>
      children()
      <footer>
        other_button()
        <button type="button" on.click={on.close()}>"Cancel"</button>
        <button class="primary">submit_label()</button>
      </footer>
    </form>
  </dialog.Dialog>
}
