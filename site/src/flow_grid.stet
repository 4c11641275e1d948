// How much each team helped each other one, including those that it didn't help at all.
import fields
import extra/data_table { Query }
import ../../src/flows { Flow }
import ../../src/teams { TeamTag }
import ./tags { TeamBadge }

pub data Line { helper: TeamTag }

pub Line is fields.Fields

pub view FlowGrid(all_teams: List<TeamTag>, all_flows: List<Flow>) {
  live counts = Map.of(all_flows, flow => ((flow.helper.id, flow.helped.id), flow.count))
  live most = all_flows.map(flow => flow.count).max() else 1

  live columns = [data_table.column("helper.name", "Gave help", sortable: false)]
    + all_teams.map(team => data_table.column(team.id, team.name, has_data: false))
  live table = data_table.table(
    all_teams.map(helper => Line { helper }),
    line => line.helper.id,
    @columns,
    Query { page_size: all_teams.size },  // All the teams are on one page.
  )

  <section>
    <h2>"Team by team"</h2>
    <data_table.Table
      table={@table}
      label="Help between teams"
      cards={false}
      class="team-grid pin-first"
    >
      view header(index, column) {
        <th scope="col">
          if index == 0 {
            <span class="axes"><span>"Got help →"</span><span>"Gave help ↓"</span></span>
          } else {
            <span class="name">{column.label}</span>
          }
        </th>
      }
      view row(_, row) {
        helper = row.record.helper
        <tr>
          <th scope="row"><span class="name"><TeamBadge team={helper}/></span></th>
          for helped in all_teams {
            if helped.id == helper.id {
              <td></td>
            } else {
              count = @counts.get((helper.id, helped.id)) else 0
              <td class="count" class.zero={count == 0} style.--share={F64(count) / F64(@most)}>
                "{count}"
              </td>
            }
          }
        </tr>
      }
    </data_table.Table>
  </section>
}
