// The dialogs in which someone says why they're reporting or hiding a note.
import calls { Seen }
import widgets/toasts
import ../../src/notes { Wording }
import ./form_dialog { FormDialog }
import ../../src/reports
import ../../src/hiding

pub view ReportDialog(seen: Seen<Wording>, on.close) {
  <FormDialog label="Report a note" form_id="report" on.close={on.close()}>
    <form
      id="report"
      key={seen.value.id}
      on.submit={
        await Server.reports.add(seen, form)
        toasts.show("Your report is waiting for a manager.", kind: :success)
        await on.close()
      }
    >
      <h2>"Report this note"</h2>
      <ReasonField
        words={seen.value.text}
        hint="Only managers see reports. The note's author won't see this one."
      />
      <footer>
        <button type="button" on.click={on.close()}>"Cancel"</button>
        <button class="primary">"Report note"</button>
      </footer>
    </form>
  </FormDialog>
}

pub view HideDialog(seen: Seen<Wording>, on.close) {
  <FormDialog label="Hide a note" form_id="hide" on.close={on.close()}>
    <form
      id="hide"
      key={seen.value.id}
      on.submit={
        await Server.hiding.hide(seen, form)
        toasts.show("The note is hidden. You can restore it under Reports.", kind: :success)
        await on.close()
      }
    >
      <h2>"Hide this note"</h2>
      <ReasonField
        words={seen.value.text}
        hint="The note's author will see this, so don't say who reported it."
      />
      <footer>
        <button type="button" on.click={on.close()}>"Cancel"</button>
        <button class="primary">"Hide note"</button>
      </footer>
    </form>
  </FormDialog>
}

view ReasonField(words: Str, hint: Str) {
  <blockquote class="quoted">{words}</blockquote>
  <div><label>"Reason" <textarea name="reason" required autofocus></textarea></label></div>
  <small class="muted">{hint}</small>
}
