// Where a manager says when the office's months end.
import editing { Draft }
import widgets/toasts
import ../../src/time_zone { ZoneChoice }

pub view TimeZoneForm(zones: ZoneChoice) {
  var draft = Draft.of(zones.current)

  <section>
    <hgroup>
      <h2>"When a month ends"</h2>
      <p>"A month's ranking becomes final at midnight in this time zone."</p>
    </hgroup>
    <form
      class="row"
      style.max-width="28rem"
      edits={edit @draft}
      key={1}
      on.submit={
        await Server.time_zone.change(form)
        toasts.show("Months now end at midnight in {@draft.text()}.", kind: :success)
      }
    >
      <select aria-label="Time zone" value={edit @draft}>
        for zone in zones.all { <option value={zone}>{zone}</option> }
      </select>
      <button>"Set time zone"</button>
    </form>
  </section>
}
