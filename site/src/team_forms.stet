// The dialogs in which a manager names a team and picks its color.
import editing { Draft }
import widgets/dialog
import ../../src/rows { Color }
import ../../src/teams { TeamDetails }
import ./layout { Field }

// This suggests whichever color is least `taken`.
pub view NewTeamDialog(taken: List<Color>, on.close) {
  live rarest = Color.all.min_by(color => taken.count(it => it == color)) else Color.coral
  var draft = Draft<TeamDetails>.blank().preset((edit new) => new.color.set(@rarest))

  <dialog.Dialog aria-label="Add a team" on.close={on.close()}>
    <form
      edits={edit @draft}
      key={1}
      on.submit={
        _ = await Server.teams.add(form)
        await on.close()
      }
    >
      <h2>"Add a team"</h2>
      <TeamFields details={edit @draft}/>
      <footer>
        <button type="button" on.click={on.close()}>"Cancel"</button>
        <button class="primary">"Add team"</button>
      </footer>
    </form>
  </dialog.Dialog>
}

view TeamFields(edit details: Draft<TeamDetails>) {
  <Field label="Team name" value={edit @details.name} required autofocus/>
  <fieldset class="swatches">
    <legend>"Color"</legend>
    for color in Color.all {
      <input
        type="radio"
        class={color.name}
        aria-label={color.name}
        value={color.name}
        checked={edit @details.color}
      />
    }
  </fieldset>
}
