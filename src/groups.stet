// Gives each chart its new axis, which the members of a group share.
import ./axis { Axis }
import ./charts { Chart, GroupName }
import ./labels { Style, have_the_letters_of }
import ./linear
import ./number { Number, are_whole }
import ./reading { BadRow, Saved }
import ./scale { Range, encloses_what_is_covered }

// What every chart is promised of its new ticks, whether or not it shares them.
pub spec fn suits(ticks: [Number], chart: Chart) -> Bool {
  opaque
  chart.is_reached_by(ticks) and (are_whole(ticks) or not chart.is_whole) and match chart.scale {
    :linear => linear.is_evenly_spaced(ticks) and linear.has_round_step(ticks)
    :log => every tick in ticks { tick.coefficient.value() > 0 }
  }
}

// Only the groups' axes are chosen ahead of the report. Any other is chosen when it's asked for.
pub type Grouped {
  pub readonly charts: List<Chart>,
  pub readonly bad_rows: List<BadRow>,
  pub readonly style: Style,
  axes: Map<GroupName, Axis>,
}
  claim every chart in @charts {
    if chart.membership() is some(name) {
      @axes.get(name) is some(found) and suits(found.ticks, chart)
    }
  }
  claim every _, found in @axes { have_the_letters_of(found.labels, found.ticks, @style) }

spec fn are_alike(a: Chart, b: Chart) -> Bool { a.scale == b.scale and a.is_whole == b.is_whole }

// Returns none if the members differ in scale or in being whole.
fn shared_axis(members: [Chart], style: Style) -> Axis? {
  claim (result is not none) == every a in members {
    every b in members { are_alike(a, b) }
  }

  claim if result is some(found) {
    every member in members { suits(found.ticks, member) }
  }

  claim if result is some(found) { have_the_letters_of(found.labels, found.ticks, style) }

  (scale, is_whole) = (members[0].scale, members[0].is_whole)
  if members.any(member => member.scale != scale or member.is_whole != is_whole) { return none }

  reaches = members.map(member => member.reach())
  reach = Range.covering(reaches)
  narrowest = members.min_by(member => member.width) else panic("a group has a member")
  chosen = axis.choose(scale, reach, narrowest.width, is_whole, style) catch _ {
    panic("no member is refused")
  }

  // The axis encloses the group's reach, which covers each member's.
  prove every i in 0..members.size { suits(chosen.ticks, members[i]) } by {
    encloses_what_is_covered(chosen.ticks, reach, reaches[i])
    members[i].is_reached_through(reaches[i], chosen.ticks)
  }

  chosen
}

// Whether a chart is in a group whose members differ in scale or in being whole.
pub spec fn is_mixed(chart: Chart, all: [Chart]) -> Bool {
  opaque
  chart.membership() is not none and any other in all {
    other.membership() == chart.membership() and not are_alike(chart, other)
  }
}

// Returns the axis of each group that can have one.
fn shared_axes(all: [Chart], style: Style) -> Map<GroupName, Axis> {
  claim every chart in all {
    is_mixed(chart, all) == (chart.membership() is some(name) and not result.has(name))
  }

  claim every chart in all {
    if chart.membership() is some(name) and result.get(name) is some(found) {
      suits(found.ticks, chart)
    }
  }

  claim every _, found in result { have_the_letters_of(found.labels, found.ticks, style) }

  all_members = all.filter(chart => chart.membership() is not none)
  prove every member in all_members {
    member.membership() is not none and any chart in all { identical(member, chart) }
  }

  groups = all_members.group_by(chart => chart.membership())
  var axes = Map<GroupName, Axis>()
  for group, members in groups {
    invariant every key, _ in axes { not _rest.has(some(key)) }
    invariant every chart in all {
      if chart.membership() is some(key) and not _rest.has(some(key)) {
        is_mixed(chart, all) == not axes.has(key)
      }
    }

    // These members are all of the group's, and no others.
    prove identical(members, all_members.filter(chart => chart.membership() == group))
    prove every member in members {
      any chart in all_members { identical(member, chart) }
    }

    prove every chart in all {
      if chart.membership() == group {
        any member in members { identical(member, chart) }
      }
    }

    prove every member in members {
      member.membership() == group and any chart in all { identical(member, chart) }
    }

    name = group else panic("only members were grouped")
    if shared_axis(members, style) is some(found) { axes[name] = found }
  }

  axes
}

// The members of a group that can't share an axis become bad rows.
pub fn Grouped.of(take saved: Saved, style: Style = :usual) -> Grouped {
  spec all = (old saved).charts
  claim identical(result.charts, all.filter(chart => not is_mixed(chart, all)))
  claim result.charts.size + result.bad_rows.size == all.size + (old saved).bad_rows.size
  claim result.style == style

  axes = shared_axes(saved.charts, style)
  var charts = List<Chart>(), bad_rows = take saved.bad_rows
  for chart in take saved.charts {
    if chart.membership() is some(name) and not axes.has(name) {
      bad_rows.push(BadRow { line: chart.line, mistake: :mixed_group, group: name })
    } else {
      charts.push(chart)
    }
  }

  bad_rows.sort_by_int(row => row.line)
  Grouped { charts, bad_rows, style, axes }
}

// Returns the new axis of one of the charts, or none if it's refused.
pub fn Grouped.axis_of(self, index: Size) -> Axis? {
  require index < @charts.size
  claim (result is none) == @charts[index].is_refused()
  claim if result is some(found) { suits(found.ticks, @charts[index]) }
  claim if result is some(found) { have_the_letters_of(found.labels, found.ticks, @style) }

  // A member's ticks and labels depend on nothing but its group's name.
  claim if result is some(found) and @charts[index].group is some(name) {
    @axes.get(name) is some(common)
      and found.ticks == common.ticks
      and found.labels == common.labels
  }

  chart = @charts[index]
  if chart.membership() is some(name) { return @axes[name].at_width(chart.scale, chart.width) }

  reach = chart.reach()
  own = axis.choose(
    chart.scale, reach, chart.width, chart.is_whole, @style,
  ) catch axis.NotPositive(_) {
    return none
  }

  proof chart.is_reached_through(reach, own.ticks)
  own
}
