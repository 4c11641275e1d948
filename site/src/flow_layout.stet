// Where the diagram's parts go. Each team has a bar on the left for the help that it gave, and one
// on the right for the help that it got, and ribbons join them. All lengths are in pixels.
import ../../src/flows { Flow }
import ../../src/teams { TeamTag }

pub data Bar { team: TeamTag, count: Int, top: F64, height: F64 }
pub data Ribbon { flow: Flow, left_top: F64, right_top: F64, height: F64 }
pub data Drawing { helpers: List<Bar>, helped: List<Bar>, ribbons: List<Ribbon>, height: F64 }

const all_ribbons_height = 360.0
const max_height_per_note = 44.0
const label_height = 40.0
const gap = 14.0

pub fn arrange(all_flows: [Flow]) -> Drawing {
  per_note =
    min(max_height_per_note, all_ribbons_height / F64(max(1, all_flows.sum(flow => flow.count))))
  var helpers = bars_for(all_flows, per_note, flow => flow.helper)
  var helped = bars_for(all_flows, per_note, flow => flow.helped)
  height = max(least_height(helpers), least_height(helped))
  spread(edit helpers, height)
  spread(edit helped, height)
  Drawing {
    ribbons: ribbons_between(helpers, helped, all_flows, per_note),
    helpers,
    helped,
    height,
  }
}

// Gives one side's bars, with the tallest first.
fn bars_for(all_flows: [Flow], per_note: F64, side: fn(Flow) -> TeamTag) -> List<Bar> {
  var by_team = Map<Text, Bar>()
  for flow in all_flows {
    team = side(flow)
    edit bar = by_team.get_or_insert(team.id, Bar { team, count: 0, top: 0.0, height: 0.0 })
    bar.count += flow.count
    bar.height = F64(bar.count) * per_note
  }

  by_team.values().sorted_by(bar => -bar.count)
}

// A thin bar still needs room for its label.
fn Bar.room(self) -> F64 { max(@height, label_height) + gap }

fn least_height(bars: [Bar]) -> F64 { bars.sum(bar => bar.room()) }

fn spread(edit bars: List<Bar>, height: F64) {
  spare = (height - least_height(bars)) / F64(bars.size)
  var top = 0.0
  for edit bar in bars {
    bar.top = top + (bar.room() + spare - bar.height) / 2.0
    top += bar.room() + spare
  }
}

// A bar's ribbons are stacked in the order of the bars opposite, so that they don't cross each
// other.
fn ribbons_between(
  helpers: [Bar],
  helped: [Bar],
  all_flows: [Flow],
  per_note: F64,
) -> List<Ribbon> {
  var ribbons = List<Ribbon>(), right_tops = helped.map(bar => bar.top)
  for left in helpers {
    var left_top = left.top
    for i, right in helped {
      flow = all_flows.first_where(it => it.helper == left.team and it.helped == right.team)
        else continue
      height = F64(flow.count) * per_note
      ribbons.push(Ribbon { flow, left_top, right_top: right_tops[i], height })
      left_top += height
      right_tops[i] += height
    }
  }

  ribbons
}

// An SVG path, in a box that's 100 wide.
pub fn Ribbon.outline(self) -> Text {
  (left, right) = (@left_top.to_fixed(1), @right_top.to_fixed(1))
  (left_end, right_end) = ((@left_top + @height).to_fixed(1), (@right_top + @height).to_fixed(1))
  "M0 {left} C50 {left} 50 {right} 100 {right} V{right_end} C50 {right_end} 50 {left_end} 0 {left_end} Z"
}
