// The dialog in which someone says why they're reporting or hiding a note.
import calls { Seen }
import widgets/toasts
import ../../src/hiding
import ../../src/notes { Wording }
import ../../src/reports
import ./form_dialog { FormDialog }

pub table Purpose | verb: Str | hint: Str {
  report          | "Report"  | "Only managers see reports. The note's author won't see this one."
  hide            | "Hide"    | "The note's author will see this, so don't say who reported it."
}

pub view ReasonDialog(purpose: Purpose, seen: Seen<Wording>, on.close) {
  <FormDialog
    heading="{purpose.verb} this note"
    label="{purpose.verb} a note"
    key={seen.value.id}
    on.submit={
      match purpose {
        :report => {
          await Server.reports.add(seen, form)
          toasts.show("Your report is waiting for a manager.", kind: :success)
        }
        :hide => {
          await Server.hiding.hide(seen, form)
          toasts.show("The note is hidden. You can restore it under Reports.", kind: :success)
        }
      }

      await on.close()
    }
    on.close={on.close()}
  >
    <blockquote class="quoted">{seen.value.text}</blockquote>
    <div><label>"Reason" <textarea name="reason" required autofocus></textarea></label></div>
    <small class="muted">{purpose.hint}</small>
    view submit_label() { "{purpose.verb} note" }
  </FormDialog>
}
