// A dialog around a form. Escape or a click outside is easy to do by accident, so it asks before
// either of them discards what was typed.
import form_state
import widgets/dialog

// `form_id` is the id of the form inside.
pub view FormDialog(label: Str, form_id: Str, on.close, children: view()) {
  action dismiss() {
    skip if running

    if not form_state.is_dirty(form_id)
        or await dialog.confirm(
          "Discard what you've entered?",
          accept: "Discard",
          decline: "Keep editing",
          is_destructive: true,
        ) {
      await on.close()
    }
  }

  <dialog.Dialog aria-label={label} on.close={dismiss()}>children()</dialog.Dialog>
}
