// Chooses an axis from the proposals, by weighing roundness, spacing and wasted room.
import ./labels { Style, have_the_letters_of }
import ./legacy { Font, Width }
import ./linear
import ./logarithmic
import ./number { Number, are_whole, rises }
import ./numerals { says_exactly }
import ./scale { Proposal, Range, Scale, Share, encloses }

const ideal_gap_pixels = 80.0
const fewest_ideal_intervals = 2.0
const most_ideal_intervals = 10.0
const pixels_between_labels = 8

// These are on the scale of the roundness costs, where a step of 2.5 costs 0.3 more than one of 1.
const cost_of_doubled_gap = 0.5
const cost_of_empty_axis = 2.0

// Squeezing the data into less of the axis than this is worse than letting labels overlap.
const least_share_for_data = Share { parts: 1, out_of: 4 }

// The data includes zero or a negative value, which have no place on a logarithmic axis.
pub data NotPositive {}

pub type Axis {
  pub readonly ticks: List<Number>,
  pub readonly labels: List<Text>,
  pub readonly is_crowded: Bool,
}
  claim rises(@ticks)
  claim @labels.size == @ticks.size
  claim every i in 0..@labels.size {
    every j in 0..i { @labels[i] != @labels[j] }
  }
  claim every i in 0..@ticks.size { says_exactly(@labels[i], @ticks[i]) }

fn Axis.new(take ticks: List<Number>, style: Style, is_crowded: Bool) -> Axis {
  proved require rises(ticks)
  claim result.ticks == old ticks
  claim have_the_letters_of(result.labels, result.ticks, style)

  written = labels.for_axis(ticks, style)

  // The ticks all differ, and a label stands for only one number, so the labels all differ.
  prove every i in 0..ticks.size {
    every j in 0..i { written[i] != written[j] }
  } by {
    number.later_is_greater(ticks, j, i)
    if written[i] == written[j] { numerals.has_one_meaning(written[i], ticks[i], ticks[j]) }
  }

  Axis { ticks, labels: written, is_crowded }
}

// How well a proposed axis would suit a chart.
type Rating {
  is_mostly_unused: Bool,  // The data leaves more than three quarters of the axis unused.
  overlaps: Int,
  ends: Range,
  cost: F64,  // The usual weights, which are for roundness, spacing and wasted room.
}

// This is the whole order of preference. Each rule only decides where those above it tie.
fn Rating.is_better_than(self, other: Rating, scale: Scale, data: Range, is_whole: Bool) -> Bool {
  // An axis that's mostly unused comes after any that isn't.
  if @is_mostly_unused != other.is_mostly_unused { return other.is_mostly_unused }

  // Then the fewest overlaps come first.
  if @overlaps != other.overlaps { return @overlaps < other.overlaps }

  // Then the least unused, but only for a whole logarithmic chart whose data isn't flat. Nearly
  // empty axes cost about the same for their waste, so a whole decade would win as the roundest.
  prefers_least_unused = is_whole and scale is :log and not data.is_flat()
  if prefers_least_unused and @is_mostly_unused {
    order = @ends.compare_decades(other.ends)
    if order != 0 { return order < 0 }
  }

  // Then the usual weights.
  @cost < other.cost
}

// Counts the neighboring labels that are too close, when each is centered on its tick.
fn count_overlaps(ticks: [Number], written: [Text], scale: Scale, width: Width) -> Int {
  ends = Range.of_ticks(ticks)
  widths = Font.label_widths(written)
  var overlaps = 0
  for i in 1..ticks.size {
    needed = Share.half_pixels(widths[i - 1] + widths[i] + 2 * pixels_between_labels, width)
    if not scale.is_above_by(ends, ticks[i], ticks[i - 1], needed) { overlaps += 1 }
  }

  overlaps
}

// The same ticks and labels, on a chart of another width.
pub fn Axis.at_width(self, scale: Scale, width: Width) -> Axis {
  claim result.ticks == @ticks and result.labels == @labels

  Axis { ..self, is_crowded: count_overlaps(@ticks, @labels, scale, width) > 0 }
}

// Returns how many doublings or halvings the average gap between ticks is from the ideal one.
fn spacing_error(pixels: [F64], length: F64) -> F64 {
  ideal = length / (length / ideal_gap_pixels).clamp(fewest_ideal_intervals, most_ideal_intervals)
  var total = 0.0
  for i in 1..pixels.size { total += ((pixels[i] - pixels[i - 1]) / ideal).log2().abs() }
  total / F64(pixels.size - 1)
}

fn rate(proposal: Proposal, scale: Scale, data: Range, width: Width, style: Style) -> Rating {
  ticks = proposal.ticks
  ends = Range.of_ticks(ticks)
  pixels = ticks.map(tick => scale.position(ends, tick) * F64(width))
  waste = 1.0 - (scale.position(ends, data.high) - scale.position(ends, data.low))
  cost = proposal.roundness_cost
    + spacing_error(pixels, F64(width)) * cost_of_doubled_gap
    + waste * cost_of_empty_axis
  is_mostly_unused = not scale.is_above_by(ends, data.high, data.low, least_share_for_data)
  overlaps = count_overlaps(ticks, labels.for_axis(ticks, style), scale, width)
  Rating { is_mostly_unused, overlaps, ends, cost }
}

// A logarithmic axis can't be whole if the data starts between 0 and 1, so rule that out first.
pub fn choose(
  scale: Scale,
  data: Range,
  width: Width,
  is_whole: Bool = false,
  style: Style = :usual,
) -> Axis {
  claim fails == (scale is :log and data.low.coefficient.value() <= 0)
  claim if succeeds { encloses(result.ticks, data) }
  claim if succeeds { have_the_letters_of(result.labels, result.ticks, style) }
  claim if succeeds and is_whole { are_whole(result.ticks) }
  claim if succeeds and scale is :linear { linear.is_evenly_spaced(result.ticks) }
  claim if succeeds and scale is :linear { linear.has_round_step(result.ticks) }
  claim if succeeds and scale is :log {
    every tick in result.ticks { tick.coefficient.value() > 0 }
  }

  proposals = match scale {
    :linear => linear.proposals(data, is_whole)
    :log if data.low.is_positive() => logarithmic.proposals(data, is_whole)
    :log => fail NotPositive {}
  }

  ratings = proposals.map(proposal => rate(proposal, scale, data, width, style))

  // In a tie, the earlier proposal wins.
  var best = 0
  for i in 1..ratings.size {
    if ratings[i].is_better_than(ratings[best], scale, data, is_whole) { best = i }
  }

  Axis(proposals[best].ticks, style, ratings[best].overlaps > 0)
}
