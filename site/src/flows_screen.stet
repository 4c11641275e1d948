// Which teams help which, as a diagram and as a table.
import time { YearMonth }
import extra/data_table
import ../../src/flows { Flow }
import ./flow_diagram { FlowDiagram }
import ./layout { Shell }
import ./month_picker { MonthPicker, month_title }
import ./tags { TeamBadge }

view FlowsScreen(edit month: YearMonth? = none) at "/diagram" in Shell {
  live found = await Server.flows.for_month(@month)
  live across = @found.flows.sum(flow => flow.count)

  <title>"Which teams help which"</title>
  <main class="flow">
    <header>
      <hgroup>
        <h1>"Which teams help which"</h1>
        <p>"The wider the ribbon, the more thanks. Pick a team to follow its ribbons."</p>
      </hgroup>
      <MonthPicker period={@found.period} on.pick={@month = value}/>
    </header>
    <dl class="stats">
      <div>
        <dt>"Notes written"</dt><dd>"{@across + @found.within_count + @found.repeat_count}"</dd>
      </div>
      <div><dt>"Across teams"</dt><dd>"{@across}"</dd></div>
      <div><dt>"Within a team"</dt><dd>"{@found.within_count}"</dd></div>
      <div><dt>"Repeats, not counted"</dt><dd>"{@found.repeat_count}"</dd></div>
    </dl>
    if @found.flows.is_empty() {
      <p class="empty">
        "There's no help between teams to show for {month_title(@found.period.month)}."
      </p>
    } else {
      <FlowDiagram all_flows={@found.flows}/>
      <FlowTable all_flows={@found.flows}/>
    }
  </main>
}

view FlowTable(all_flows: List<Flow>) {
  live columns = [
    data_table.column("helper.name", "Gave help"),
    data_table.column("helped.name", "Got help"),
    data_table.column("count", "Notes"),
  ]
  live table = data_table.table(all_flows, flow => "{flow.helper.id} {flow.helped.id}", @columns)

  <section>
    <h2>"Team by team"</h2>
    <data_table.Table table={@table} label="Help between teams" cards={false}>
      view cell(flow, field) {
        match field {
          "helper.name" => <TeamBadge team={flow.helper}/>
          "helped.name" => <TeamBadge team={flow.helped}/>
          else => "{flow.count}"
        }
      }
    </data_table.Table>
    <data_table.Footer table={@table}/>
  </section>
}
