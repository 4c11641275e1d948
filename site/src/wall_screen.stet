// The first screen, which everyone reads. What it's narrowed to is kept in the address.
import widgets/tabs
import ../../src/account
import ../../src/colleagues
import ../../src/ranking
import ../../src/teams
import ../../src/wall { Filter }
import ./layout { Shell }
import ./month_summary { MonthSummary }
import ./note_cards { NoteCards }
import ./paging { EmptyPage, PageLinks, Paging }
import ./thank_forms { ThankForm }

table Whose | label: Str {
  everyone  | "Everyone"
  to_me     | "To you"
  from_me   | "From you"
}

fn Whose.filter(self, team_id: Str, search: Str) -> Filter {
  Filter { is_to_me: self is :to_me, is_from_me: self is :from_me, team_id, search }
}

view WallScreen(
  edit whose: Whose = :everyone,
  edit team: Text = "",
  edit search: Text = "",
  edit before: Text = "",
) at "/" in Shell {
  live me = await Server.account.me()
  live current = await Server.ranking.for_month()
  live open_teams = await Server.teams.list()
  live thankable = await Server.colleagues.thankable()
  live page = await Server.wall.page(@whose.filter(@team, @search), @before)
  live paging = Paging { list: :notes, cursor: @before, next: @page.next }
  live is_narrowed = @whose != :everyone or @team != "" or @search != ""

  <title>"The wall"</title>
  <main class="flow">
    <h1>"The wall"</h1>
    <div class="wall">
      <aside>
        <div class="card stack compose">
          <h2>"Say thanks"</h2>
          if @thankable is some(choices) {
            <ThankForm choices={choices}/>
          } else {
            <p class="muted">
              "To give and get thanks, " <a href="/teams">"put yourself on a team"</a> "."
            </p>
          }
        </div>
        <MonthSummary current={@current} my_id={@me.id}/>
      </aside>
      <div>
        <div class="filters">
          <tabs.Tabs
            id="whose"
            aria-label="Whose notes"
            items={Whose.all}
            selected={@whose}
            on.select={(@whose, @before) = (value, "")}
          >
            view label(tab) { {tab.label} }
          </tabs.Tabs>
          <select aria-label="Team" value={edit @team} on.change={@before = ""}>
            <option value="">"All teams"</option>
            for tag in @open_teams { <option value={tag.id}>{tag.name}</option> }
          </select>
          <input
            type="search"
            aria-label="Search"
            placeholder="Search the notes"
            value={edit @search}
            on.input={@before = ""}
          />
        </div>
        <tabs.Panel id="whose">
          if @page.cards.is_empty() {
            <EmptyPage paging={@paging}>
              if @is_narrowed {
                "No notes match."
              } else {
                "The wall is empty. Who made your week easier?"
              }
            </EmptyPage>
          }
          <NoteCards cards={@page.cards}/>
        </tabs.Panel>
        <PageLinks paging={@paging} address="/?whose={@whose.name}&team={@team}&search={@search}"/>
      </div>
    </div>
  </main>
}
