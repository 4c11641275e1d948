// Writing a note.
import icons { Icon }
import text_search
import widgets/combobox
import widgets/toasts
import ../../src/colleagues { Choice }
import ../../src/notes { Posted }
import ./form_dialog { FormDialog }

pub view ThankForm(choices: List<Choice>) {
  // The field takes a typed label for whoever has it among the options, and a move or a renaming
  // can pass that label to someone else. So the options stay as they were when it was typed.
  var matches: List<combobox.Option>? = none
  live options = @matches else options_for(choices, "")

  <form
    on.submit={
      // allow(unchecked-edit): this form only adds a note, and its fields start blank.
      posted = await Server.notes.write(form)
      form.reset()
      @matches = none
      announce(posted)
    }
  >
    <div>
      <label>
        "Who helped you?"
        <combobox.SearchableSelect
          name="recipient_id"
          placeholder="Type a name or a team"
          options={@options}
          mode={:auto_highlight}
          not_an_option="Choose a colleague from the list."
          on.search={@matches = if value == "" { none } else { options_for(choices, value) }}
          required
        />
      </label>
    </div>
    <FavorField/>
    <footer><button class="primary"><Icon name={icons.send}/>"Post thanks"</button></footer>
  </form>
}

// Enter picks the first option, so names that begin with what was typed come first.
fn options_for(choices: [Choice], typed: Str) -> List<combobox.Option> {
  choices
    .filter(choice => text_search.contains(choice.label, typed))
    .sorted_by(choice => not text_search.fold(choice.label).starts_with(text_search.fold(typed)))
    .map(choice => combobox.Option { value: choice.id, label: choice.label })
}

pub view ThankDialog(id: Text, name: Str, on.close) {
  <FormDialog
    heading="Say thanks to {name}"
    label="Say thanks"
    key={id}
    on.submit={
      // allow(unchecked-edit): this form only adds a note, and its field starts blank.
      announce(await Server.notes.write(id, form))
      await on.close()
    }
    on.close={on.close()}
  >
    <FavorField autofocus/>
    view submit_label() { <Icon name={icons.send}/>"Post thanks" }
  </FormDialog>
}

view FavorField(...textarea) {
  <div>
    <label>
      "What did they do?"
      <textarea
        name="text"
        placeholder="Thanks for staying late to fix my slides before the board meeting."
        required
        ...
      ></textarea>
    </label>
  </div>
}

fn announce(posted: Posted) {
  match posted {
    :counted => toasts.show("Your thanks are on the wall.", kind: :success)
    :repeat => toasts.show(
      "It's on the wall. You'd already thanked them this month, so the ranking counts you once.",
      kind: :success,
      duration: 8s,
    )
  }
}
