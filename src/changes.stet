// Classifies how a chart would change.
import ./axis { Axis }
import ./charts { Chart }
import ./groups { suits }
import ./number { Number, at_most }
import ./numerals
import ./old_axis { Fault, OldAxis, is_half_a_pixel_above, is_half_a_pixel_apart }
import ./scale { encloses }

// A chart gets the first of these that applies.
pub table Change | description: Str {
  refused        | "a logarithmic axis can't show zero or a negative value"
  fixed          | "the old axis was wrong"
  rescaled       | "the ends of the axis move"
  respaced       | "the ticks between the ends move"
  relabeled      | "the same ticks are written differently"
  same           | "nothing changes"
}

// `before` is none if the C module makes no usable axis, and `after` is none if it's refused.
pub data Comparison { before: OldAxis?, after: Axis?, faults: List<Fault>, change: Change }

fn is_equal(a: Number, b: Number) -> Bool { a.compare(b) == 0 }

spec fn is_one_value(a: Number, b: Number) -> Bool { at_most(a, b) and at_most(b, a) }

// A change is a rescaling exactly when an end moves, and a relabeling exactly when no tick does.
pub spec fn Change.describes(self, was: [Number], now: [Number]) -> Bool {
  if was.size == 0 or now.size == 0 { return false }
  ends_stay = is_one_value(was[0], now[0]) and is_one_value(was[was.size - 1], now[now.size - 1])
  ticks_stay = was.size == now.size and every i in 0..now.size { is_one_value(was[i], now[i]) }
  (self is :rescaled) == not ends_stay and (self is :relabeled) == ticks_stay
}

// Compares two sound axes, by the numbers that a reader sees on them.
fn difference(before: OldAxis, after: Axis) -> Change {
  claim (result is :same) == (before.labels == after.labels)
  claim result is not :refused | :fixed
  claim result is :same or result.describes(before.printed_values(), after.ticks)

  if before.labels == after.labels { return :same }

  (was, now) = (before.printed_values(), after.ticks)
  if not is_equal(was[0], now[0]) or not is_equal(was[was.size - 1], now[now.size - 1]) {
    return :rescaled
  }

  if was.size != now.size { return :respaced }
  for i, tick in now {
    if not is_equal(was[i], tick) { return :respaced }
  }

  :relabeled
}

// Whether the old axis of a linear chart has each tick within half a pixel of the new one's value,
// and reaches to within half a pixel of the data. This doesn't rely on any list of faults.
pub spec fn is_in_the_same_place(was: OldAxis, now: Axis, chart: Chart) -> Bool {
  opaque
  was.has_a_scale()
    and was.ticks.size == now.ticks.size
    and (every i in 0..now.ticks.size {
      not is_half_a_pixel_apart(now.ticks[i], was.ticks[i], was.ends, chart.width)
    })
    and not is_half_a_pixel_above(chart.data.high, was.ends.high, was.ends, chart.width)
    and not is_half_a_pixel_above(was.ends.low, chart.data.low, was.ends, chart.width)
}

// Where the labels are the same, the value that an old one shows is the new tick's.
proof fn same_labels_are_in_place(was: OldAxis, now: Axis, chart: Chart) {
  require chart.scale is :linear, was.has_a_scale(), was.labels == now.labels
  require was.faults(chart) returns _, was.faults(chart).is_empty()
  require encloses(now.ticks, chart.data)
  claim is_in_the_same_place(was, now, chart)

  printed = was.printed_values()
  prove every i in 0..now.ticks.size {
    not is_half_a_pixel_apart(now.ticks[i], was.ticks[i], was.ends, chart.width)
  } by {
    // One label stands for both values, so neither is above the other.
    numerals.a_numeral_has_no_letter(was.labels[i])
    numerals.has_one_meaning(now.labels[i], printed[i], now.ticks[i])
    numerals.has_one_meaning(now.labels[i], now.ticks[i], printed[i])
    old_axis.equal_values_are_as_far(printed[i], now.ticks[i], was.ticks[i], was.ends, chart.width)
  }

  // The data is inside the new ends, which are near the old ones.
  (last, data, ends, width) = (now.ticks.size - 1, chart.data, was.ends, chart.width)
  old_axis.wider_is_still_apart(ends.high, ends.high, data.high, now.ticks[last], ends, width)
  old_axis.wider_is_still_apart(now.ticks[0], data.low, ends.low, ends.low, ends, width)
}

pub fn compare(chart: Chart, take new_axis: Axis?) -> Comparison {
  proved require (new_axis is none) == chart.is_refused()
  proved require if new_axis is some(now) { suits(now.ticks, chart) }

  // Only a refused chart has no new axis, and any other's suits it.
  claim (result.change is :refused) == (chart.scale is :log and not chart.data.low.is_positive())
  claim (result.change is :refused) == (result.after is none)
  claim if result.after is some(now) { suits(now.ticks, chart) }

  // The old axis has this chart's own data. OldAxis.faults claims when each fault is found.
  claim if result.before is some(was) { was.has_the_data_of(chart) }
  claim result.faults == if result.before is some(was) { was.faults(chart) } else { [:no_axis] }

  // A chart that isn't refused is fixed when its old axis has a fault, and only then.
  claim (result.change is :fixed) == (result.after is not none and not result.faults.is_empty())

  // A chart that changes is never passed off as the same, and nor is one that was wrong.
  claim (result.change is :same)
    == (result.faults.is_empty()
      and result.before is some(was)
      and result.after is some(now)
      and was.labels == now.labels)
  claim if result.before is some(was) and result.after is some(now) and result.change is :same {
    chart.scale is :log or is_in_the_same_place(was, now, chart)
  }

  // Any other change is named by how the ticks move.
  claim if result.change is :rescaled | :respaced | :relabeled {
    result.before is some(was)
      and result.after is some(now)
      and result.change.describes(was.printed_values(), now.ticks)
  }

  before = OldAxis.of(chart)
  faults: List<Fault> = if before is some(drawn) { drawn.faults(chart) } else { [:no_axis] }
  after = new_axis else return Comparison { before, after: none, faults, change: :refused }

  change = if before is some(drawn) and faults.is_empty() {
    proof if chart.scale is :linear and drawn.labels == after.labels {
      same_labels_are_in_place(drawn, after, chart)
    }

    difference(drawn, after)
  } else {
    Change.fixed
  }

  Comparison { before, after, faults, change }
}
