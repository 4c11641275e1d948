// Which teams help which, as a diagram and as a grid.
import time { YearMonth }
import ../../src/flows
import ./flow_diagram { FlowDiagram }
import ./flow_grid { FlowGrid }
import ./layout { Shell }
import ./month_picker { MonthPicker, month_title }

view FlowsScreen(edit month: YearMonth? = none) at "/diagram" in Shell {
  live found = await Server.flows.for_month(@month)
  live across = @found.flows.sum(flow => flow.count)

  <title>"Which teams help which"</title>
  <main class="flow">
    <header>
      <hgroup>
        <h1>"Which teams help which"</h1>
        <p>"The wider the ribbon, the more thanks. Pick a team to follow its ribbons."</p>
      </hgroup>
      <MonthPicker period={@found.period} on.pick={@month = value}/>
    </header>
    <dl class="stats">
      <div>
        <dt>"Notes written"</dt><dd>"{@across + @found.within_count + @found.repeat_count}"</dd>
      </div>
      <div><dt>"Across teams"</dt><dd>"{@across}"</dd></div>
      <div><dt>"Within a team"</dt><dd>"{@found.within_count}"</dd></div>
      <div><dt>"Repeats, not counted"</dt><dd>"{@found.repeat_count}"</dd></div>
    </dl>
    if @found.flows.is_empty() {
      <p class="empty">
        "There's no help between teams to show for {month_title(@found.period.month)}."
      </p>
    } else {
      <FlowDiagram all_flows={@found.flows}/>
    }
    if not @found.teams.is_empty() {
      <FlowGrid all_teams={@found.teams} all_flows={@found.flows}/>
    }
  </main>
}
