// Proposes ticks that are consecutive multiples of one round step.
import ./number { Number, are_whole, at_most, rises }
import ./scale { Proposal, Range, encloses, max_intervals }

// With a step of more than six times the data's span, too much of any axis would be empty.
const min_intervals = 1.0 / 6.0

// A step is one of these times a power of ten. The cost says how much less round it is than 1.
table Step     | coefficient: Int | exponent: Int | cost: F64 {
  one          | 1                | 0             | 0.0
  two          | 2                | 0             | 0.1
  two_and_half | 25               | -1            | 0.3
  five         | 5                | 0             | 0.1
}

// The ticks share an exponent, so their coefficients say how far apart they are.
pub spec fn is_evenly_spaced(ticks: [Number]) -> Bool {
  if ticks.size < 2 { return false }
  gap = ticks[1].coefficient.value() - ticks[0].coefficient.value()
  gap > 0 and every i in 1..ticks.size {
    ticks[i].exponent == ticks[0].exponent
      and ticks[i].coefficient.value() - ticks[i - 1].coefficient.value() == gap
  }
}

// Whether evenly spaced ticks are multiples of 1, 2, 2.5 or 5 times a power of ten, and that far
// apart. This doesn't use the table of steps, so that a mistake there can't pass.
pub spec fn has_round_step(ticks: [Number]) -> Bool {
  if ticks.size < 2 { return false }
  gap = ticks[1].coefficient.value() - ticks[0].coefficient.value()
  (gap == 1 or gap == 2 or gap == 25 or gap == 5)
    and every tick in ticks { tick.coefficient.value() % gap == 0 }
}

// An axis that crosses zero has a tick there.
pub proof fn zero_is_a_tick(ticks: [Number]) {
  require is_evenly_spaced(ticks), has_round_step(ticks)
  require ticks[0].coefficient.value() <= 0 <= ticks[ticks.size - 1].coefficient.value()
  claim any tick in ticks { tick.coefficient.value() == 0 }

  if ticks.find_where(tick => tick.coefficient.value() >= 0) is some(i) {
    prove ticks[i].coefficient.value() == 0
  }
}

// Returns the multiples of the step from the last at or below the data to the first at or above it.
fn multiples_around(data: Range, step: Number) -> List<Number> {
  require step.is_positive()
  claim encloses(result, data)
  claim is_evenly_spaced(result) and rises(result)
  claim if step.coefficient.value() is 1 | 2 | 25 | 5 { has_round_step(result) }
  claim if step.exponent >= 0 { are_whole(result) }

  var first = data.low.steps_below(step), last = data.high.steps_above(step)
  if first.compare(last) >= 0 {
    // All of the data is on one tick, so give it a neighbor on each side.
    (first, last) = (last.sub_int(1), first.add_int(1))
  }

  // A step is positive, so moving an end outward keeps the data inside.
  prove step.lined_up(data.low.exponent) > 0 and step.lined_up(data.high.exponent) > 0
  prove first.value() * step.lined_up(data.low.exponent) <= data.low.lined_up(step.exponent)
  prove last.value() * step.lined_up(data.high.exponent) >= data.high.lined_up(step.exponent)

  intervals = last.sub(first).to_int() else panic("a step is near the size of the data")
  ticks = List.filled_by(intervals + 1, i => step.times(first.add_int(i)))

  // Each tick is a multiple of the step, and neighbors are one step apart.
  prove every i in 0..ticks.size { ticks[i].coefficient.value() % step.coefficient.value() == 0 }
  prove ticks[1].coefficient.value() - ticks[0].coefficient.value() == step.coefficient.value()

  // The first and last ticks are those multiples of the step.
  prove ticks[0].lined_up(data.low.exponent) == first.value() * step.lined_up(data.low.exponent)
  prove ticks[intervals].lined_up(data.high.exponent)
    == last.value() * step.lined_up(data.high.exponent)
  ticks
}

pub fn proposals(data: Range, is_whole: Bool = false) -> List<Proposal> {
  claim result.size > 0
  claim every proposal in result {
    encloses(proposal.ticks, data) and is_evenly_spaced(proposal.ticks) and rises(proposal.ticks)
  }

  claim every proposal in result { has_round_step(proposal.ticks) }
  claim if is_whole {
    every proposal in result { are_whole(proposal.ticks) }
  }

  if data.is_flat() {
    last_digit = Number(1, if is_whole { max(data.low.exponent, 0) } else { data.low.exponent })
    return [Proposal { ticks: multiples_around(data, last_digit), roundness_cost: 0.0 }]
  }

  // A whole axis is at least 1 long, so narrower data gets the steps for that span.
  span = data.span()
  magnitude = if is_whole { max(span.magnitude(), 0) } else { span.magnitude() }
  var found = List<Proposal>()
  for power in magnitude - 1..magnitude + 1 {
    for round in Step.all {
      step = Number(round.coefficient, power + round.exponent)
      if is_whole and step.exponent < 0 { continue }
      if span.ratio(step) is some(intervals) and intervals <= F64(max_intervals) {
        found.push(Proposal { ticks: multiples_around(data, step), roundness_cost: round.cost })
      }
    }
  }

  // These steps are longer than all of the data, for an axis with very little room. The first is
  // always proposed, and the others help when the data lies across one of its ticks.
  for i, round in Step.all {
    invariant i == 0 or found.size > 0  // The prover finds this too, but slowly.

    step = Number(round.coefficient, magnitude + 1 + round.exponent)
    if round is :one or (span.ratio(step) is some(intervals) and intervals >= min_intervals) {
      found.push(Proposal { ticks: multiples_around(data, step), roundness_cost: round.cost })
    }
  }

  found
}
