// Proposes ticks for a logarithmic axis.
import ./linear
import ./number { Number, are_whole, at_most, rises }
import ./scale { Proposal, Range, encloses, max_intervals }

// Evenly spaced values suit data within a decade or so, but don't look logarithmic.
const even_values_cost = 0.3

type Digit = Int where 1 <= it <= 9

type Digits = List<Digit>
  where it.size > 0 and it[0] == 1 and every i in 1..it.size { it[i - 1] < it[i] }

type Stride = Int where it >= 1

// An endless series of ticks: these digits in every decade that's a multiple of the stride.
type Ladder { digits: Digits, stride: Stride, roundness_cost: F64 }

fn Ladder.rung(self, index: Int) -> Number {
  claim result.is_positive()

  Number(@digits[index.floor_mod(@digits.size)], index.floor_div(@digits.size) * @stride)
}

proof fn Ladder.next_rung_is_higher(self, index: Int) {
  require index < Int.max_value()
  claim if @rung(index) returns lower and @rung(index + 1) returns upper {
    not at_most(upper, lower)
  }

  // The next rung has the next digit, or else it's in a higher decade.
  size = @digits.size
  if index.floor_mod(size) + 1 < size {
    prove (index + 1).floor_div(size) == index.floor_div(size)
  } else {
    prove (index + 1).floor_div(size) == index.floor_div(size) + 1
  }
}

// Whether the data starts at 1 or above, and doesn't end there.
spec fn is_past_one(data: Range) -> Bool { data.low.is_at_least_one() and data.high.is_above_one() }

// Returns the rungs from the last at or below the data to the first at or above it. If all of the
// data is on one rung, that gets a neighbor on each side.
fn Ladder.rungs_around(self, data: Range) -> List<Number> {
  claim encloses(result, data) and rises(result)
  claim every tick in result { tick.is_positive() }
  claim if is_past_one(data) { are_whole(result) }

  least_margin = if data.is_flat() { 1 } else { 0 }
  var index = (data.low.magnitude().floor_div(@stride) + 1) * @digits.size
  while data.low.compare(@rung(index)) < least_margin {
    // Rung 0 is 1, so the search stops there at the latest.
    invariant if is_past_one(data) { index >= 0 }

    proof number.at_most_is_transitive(data.high, data.low, @rung(0))

    index -= 1
  }

  var ticks: List<Number> = [@rung(index)]
  loop {
    invariant ticks.size > 0 and ticks[ticks.size - 1] == @rung(index) and rises(ticks)

    index += 1
    proof @next_rung_is_higher(index - 1)
    rung = @rung(index)
    ticks.push(rung)
    if rung.compare(data.high) >= least_margin { return ticks }
  }
}

// Returns the ladders that could suit data that crosses this many powers of ten.
fn ladders(decades: Int, is_flat: Bool) -> List<Ladder> {
  claim result.size > 0

  var all: List<Ladder> = [
    Ladder { digits: [1, 2, 5], stride: 1, roundness_cost: 0.2 },
    Ladder { digits: [1, 3], stride: 1, roundness_cost: 0.3 },
    Ladder { digits: [1], stride: 1, roundness_cost: 0.0 },
  ]

  // A longer stride would leave more than three quarters of the axis empty.
  longest = 4 * if is_flat { decades } else { decades + 1 }
  var power = 1
  while power < longest {
    invariant power >= 1 and any ladder in all {
      ladder.digits.size == 1
        and (ladder.stride == power or decades <= max_intervals * ladder.stride)
    }

    for multiple in [2, 3, 5, 10] {
      stride = multiple * power
      if stride <= longest {
        all.push(Ladder { digits: [1], stride, roundness_cost: 0.1 })
      }
    }

    power *= 10
  }

  all.filter(ladder => decades * ladder.digits.size <= max_intervals * ladder.stride)
}

pub fn proposals(data: Range, is_whole: Bool = false) -> List<Proposal> {
  require data.low.is_positive(), not (is_whole and data.low.is_below_one())
  claim result.size > 0
  claim every proposal in result {
    encloses(proposal.ticks, data)
      and rises(proposal.ticks)
      and every tick in proposal.ticks { tick.is_positive() }
  }

  claim if is_whole {
    every proposal in result { are_whole(proposal.ticks) }
  }

  // Flat data gets a tick on each side, but there's no whole one below 1.
  if is_whole and data.high.compare(Number(1, 0)) <= 0 {
    return [Proposal { ticks: [Number(1, 0), Number(1, 1)], roundness_cost: 0.0 }]
  }

  decades = data.high.magnitude() - data.low.magnitude()
  var found = ladders(decades, data.is_flat()).map(ladder => Proposal {
    ticks: ladder.rungs_around(data),
    roundness_cost: ladder.roundness_cost,
  })

  if decades > 1 { return found }

  // Flat data keeps its step here. Offering a new one could displace an axis that's already whole.
  if is_whole and data.is_flat() and data.low.exponent < 0 { return found }

  for even in linear.proposals(data, is_whole) {
    if even.ticks.all(tick => tick.is_positive()) {
      found.push(Proposal { ..even, roundness_cost: even.roundness_cost + even_values_cost })
    }
  }

  found
}
