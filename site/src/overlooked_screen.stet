// Shows a manager who has gone longest without thanks.
import locale
import extra/data_table
import ../../src/overlooked { DrySpell }
import ../../src/parties { Party }
import ./layout { Shell }
import ./tags { PersonLink, TeamBadge }
import ./thank_forms { ThankDialog }

const long_spell_days = 30

view OverlookedScreen() at "/overlooked" in Shell {
  live spells = await Server.overlooked.list()
  var thanking: Party? = none

  <title>"Longest without thanks"</title>
  <main class="flow">
    <header>
      <hgroup>
        <h1>"Longest without thanks"</h1>
        <p>"Quiet work is easy to miss. Only managers see this list."</p>
      </hgroup>
    </header>
    <dl class="stats wide-only">
      <div><dt>"People on teams"</dt><dd>"{@spells.size}"</dd></div>
      <div>
        <dt>"{long_spell_days} days or more"</dt>
        <dd>"{@spells.count(spell => spell.days >= long_spell_days)}"</dd>
      </div>
      <div>
        <dt>"Never thanked"</dt><dd>"{@spells.count(spell => spell.last_thanked is none)}"</dd>
      </div>
    </dl>
    <SpellTable spells={@spells} on.thank={@thanking = value}/>
    if @thanking is some(person) {
      <ThankDialog id={person.id} name={person.name} on.close={@thanking = none}/>
    }
  </main>
}

view SpellTable(spells: List<DrySpell>, on.thank: Party) {
  live longest = max(1, spells.first()?.days else 1)
  live columns = [
    data_table.column("person.name", "Name"),
    data_table.column("person.team.name", "Team", filter: true),
    data_table.column("last_thanked", "Last thanked", cell_class: "wide-only"),
    data_table.column("days", "Without thanks"),
    data_table.actions_column("Thank", width: 96),
  ]
  live table = data_table.table(spells, spell => spell.person.id, @columns)

  <data_table.DataTable table={@table} label="Time without thanks" empty="Nobody is on a team yet.">
    view cell(spell, field) {
      person = spell.person
      match field {
        "person.name" => <PersonLink person={person}/>
        "person.team.name" => <TeamBadge team={person.team}/>
        "last_thanked" => if spell.last_thanked is some(at) {
          {locale.moment_date(at)}
        } else {
          "Never, since joining on {locale.moment_date(spell.since)}"
        }
        "days" => <SpellBar days={spell.days} longest={@longest}/>
        else => if spell.may_thank {
          <button class="small" aria-label="Thank {person.name}" on.click={on.thank(person)}>
            "Thank"
          </button>
        }
      }
    }
  </data_table.DataTable>
}

view SpellBar(days: Int, longest: Int) {
  <span class="spell" class.long={days >= long_spell_days}>
    <span class="track"><span style.width="{100 * days / longest}%"></span></span>
    <span class="days">{days.with_noun("day", "days")}</span>
  </span>
}
