// The diagram of which teams help which. Pressing a team picks out its ribbons.
import ../../src/flows { Flow }
import ./flow_layout { Bar }

type Side = helper | helped

// One team on one side of the diagram.
data End { side: Side, team_id: Text }

fn End.touches(self, flow: Flow) -> Bool {
  @team_id == if @side is :helper { flow.helper.id } else { flow.helped.id }
}

pub view FlowDiagram(all_flows: List<Flow>) {
  var picked: End? = none
  live drawing = flow_layout.arrange(all_flows)
  live lit = all_flows.filter(flow => @picked is some(end) and end.touches(flow))

  <figure class="diagram card">
    <figcaption><span>"Gave help"</span><span>"Got help"</span></figcaption>
    <Bars side={:helper} bars={@drawing.helpers} lit={@lit} picked={edit @picked}/>
    <svg
      viewBox="0 0 100 {@drawing.height}"
      preserveAspectRatio="none"
      style.height="{@drawing.height}px"
      role="img"
      aria-label="Help between teams, which the grid below shows"
    >
      for ribbon in @drawing.ribbons key (ribbon.flow.helper.id, ribbon.flow.helped.id) {
        flow = ribbon.flow
        <path d={ribbon.outline()} class={flow.helper.color.name} class.lit={@lit.has(flow)}>
          <title>"{flow.helper.name} helped {flow.helped.name}: {flow.count}"</title>
        </path>
      }
    </svg>
    <Bars side={:helped} bars={@drawing.helped} lit={@lit} picked={edit @picked}/>
  </figure>
}

view Bars(side: Side, bars: List<Bar>, lit: List<Flow>, edit picked: End?) {
  <div class="bars {side.name}">
    for bar in bars key bar.team.id {
      end = End { side, team_id: bar.team.id }
      <button
        class="plain {bar.team.color.name}"
        style.top="{bar.top}px"
        style.height="{bar.height}px"
        aria-pressed={@picked == end}
        on.click={@picked = if @picked == end { none } else { end }}
      >
        <b>{bar.team.name}</b>
        <small>
          if not lit.is_empty() and @picked?.side != side {
            "{lit.filter(flow => end.touches(flow)).sum(flow => flow.count)} of "
          }
          {bar.count.with_noun("note", "notes")}
        </small>
      </button>
    }
  </div>
}
