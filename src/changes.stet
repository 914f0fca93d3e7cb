// Classifies how a chart would change.
import ./axis { Axis }
import ./charts { Chart }
import ./number { Number }
import ./old_axis { Fault, OldAxis }

// A chart gets the first of these that applies.
pub table Change | description: Str {
  refused        | "a logarithmic axis can't show zero or a negative value"
  fixed          | "the old axis was wrong"
  rescaled       | "the ends of the axis move"
  respaced       | "the ticks between the ends move"
  relabeled      | "the same ticks are written differently"
  same           | "nothing changes"
}

// `before` is none if the C module makes no usable axis, and `after` is none if it's refused.
pub data Comparison { before: OldAxis?, after: Axis?, faults: List<Fault>, change: Change }

fn is_equal(a: Number, b: Number) -> Bool { a.compare(b) == 0 }

// Compares two sound axes, by the numbers that a reader sees on them.
fn difference(before: OldAxis, after: Axis) -> Change {
  claim (result is :same) == (before.labels == after.labels)
  claim result is not :refused | :fixed

  if before.labels == after.labels { return :same }

  (was, now) = (before.printed_values(), after.ticks)
  if not is_equal(was[0], now[0]) or not is_equal(was[was.size - 1], now[now.size - 1]) {
    return :rescaled
  }

  if was.size != now.size { return :respaced }
  for i, tick in now {
    if not is_equal(was[i], tick) { return :respaced }
  }

  :relabeled
}

pub fn compare(chart: Chart) -> Comparison {
  claim (result.change is :refused) == (chart.scale is :log and not chart.data.low.is_positive())

  // A chart that changes is never passed off as the same, and nor is one that was wrong.
  claim (result.change is :same)
    == (result.faults.is_empty()
      and result.before is some(was)
      and result.after is some(now)
      and was.labels == now.labels)

  before = OldAxis.of(chart)
  faults: List<Fault> = if before is some(drawn) { drawn.faults(chart) } else { [:no_axis] }
  after = axis.choose(chart.scale, chart.data, chart.width) catch axis.NotPositive(_) {
    return Comparison { before, after: none, faults, change: :refused }
  }

  change = if before is some(drawn) and faults.is_empty() {
    difference(drawn, after)
  } else {
    Change.fixed
  }

  Comparison { before, after, faults, change }
}
