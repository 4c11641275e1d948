// The dialogs in which a manager names a team and picks its color.
import calls
import editing { Draft }
import widgets/dialog
import ../../src/rows { Color }
import ../../src/teams { TeamDetails, TeamTag }
import ./form_dialog { FormDialog }
import ./layout { Field }

// This suggests whichever color is least `taken`.
pub view NewTeamDialog(taken: List<Color>, on.close) {
  live rarest = Color.all.min_by(color => taken.count(it => it == color)) else Color.coral
  var draft = Draft<TeamDetails>.blank().preset((edit new) => new.color.set(@rarest))

  <FormDialog
    heading="Add a team"
    edits={edit @draft}
    key={1}
    on.submit={
      _ = await Server.teams.add(form)
      await on.close()
    }
    on.close={on.close()}
  >
    <TeamFields details={edit @draft}/>
    view submit_label() { "Add team" }
  </FormDialog>
}

pub view TeamEditor(team: TeamTag, is_empty: Bool, on.close) {
  var draft = Draft.of(TeamDetails { name: team.name, color: team.color })
  live decision = calls.deciding_on(team)

  action close_team() {
    skip if running

    detail = "Nobody can join it again. Its notes stay credited to it."
    if await dialog.confirm(
      "Close {team.name}?",
      detail,
      accept: "Close it",
      is_destructive: true,
    ) {
      await Server.teams.close(@decision.seen)
    }
  }

  <FormDialog
    heading="Edit a team"
    edits={edit @draft}
    key={team.id}
    on.submit={
      await Server.teams.change(team.id, form)
      await on.close()
    }
    on.close={on.close()}
  >
    <TeamFields details={edit @draft}/>
    view other_button() {
      if is_empty {
        <button type="button" class="ghost danger" on.click={close_team()}>"Close team"</button>
      }
    }
    view submit_label() { "Save" }
  </FormDialog>
}

view TeamFields(edit details: Draft<TeamDetails>) {
  <Field label="Team name" value={edit @details.name} required autofocus/>
  <fieldset class="swatches">
    <legend>"Color"</legend>
    for color in Color.all {
      <input
        type="radio"
        class={color.name}
        aria-label={color.name}
        value={color.name}
        checked={edit @details.color}
      />
    }
  </fieldset>
}
