// Gives each chart its new axis, which the members of a group share.
import ./axis { Axis }
import ./charts { BadRow, Chart, Saved }
import ./scale { Range }

// Only the groups' axes are chosen ahead of the report. Any other is chosen when it's asked for.
pub type Grouped {
  pub readonly charts: List<Chart>,
  pub readonly bad_rows: List<BadRow>,
  axes: Map<Text, Axis>,
}

// Returns none if the members differ in scale or in being whole.
fn shared_axis(members: [Chart]) -> Axis? {
  (scale, is_whole) = (members[0].scale, members[0].is_whole)
  if members.any(member => member.scale != scale or member.is_whole != is_whole) { return none }

  reach = Range.covering(members.map(member => member.reach()))
  narrowest = members.min_by(member => member.width) else panic("a group has a member")
  axis.choose(scale, reach, narrowest.width, is_whole) catch _ { panic("no member is refused") }
}

// The members of a group that can't share an axis become bad rows.
pub fn Grouped.of(take saved: Saved) -> Grouped {
  var axes = Map<Text, Axis>()
  for name, members in saved.charts
      .filter(chart => chart.is_member())
      .group_by(chart => chart.group) {
    if shared_axis(members) is some(found) { axes[name] = found }
  }

  var charts = List<Chart>(), bad_rows = take saved.bad_rows
  for chart in take saved.charts {
    if chart.is_member() and not axes.has(chart.group) {
      bad_rows.push(BadRow { line: chart.line, mistake: :mixed_group, group: chart.group })
    } else {
      charts.push(chart)
    }
  }

  bad_rows.sort_by_int(row => row.line)
  Grouped { charts, bad_rows, axes }
}

// Returns the new axis of one of the charts, or none if it's refused.
pub fn Grouped.axis_of(self, index: Size) -> Axis? {
  chart = @charts[index]
  if chart.is_member() { return @axes[chart.group].at_width(chart.scale, chart.width) }
  axis.choose(chart.scale, chart.reach(), chart.width, chart.is_whole) catch axis.NotPositive(_) {
    return none
  }
}
