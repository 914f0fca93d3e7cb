import ./labels
import ./samples { Sample, range }

fn proposed(low: Str, high: Str) -> List<Text> {
  proposals(range(low, high)).map(proposal => labels.usual_labels(proposal.ticks).join(" "))
}

test "decades are divided, or some are skipped" {
  expect proposed("0.4", "60")[..4]
    == ["0.2 0.5 1 2 5 10 20 50 100", "0.3 1 3 10 30 100", "0.1 1 10 100", "0.01 1 100"]
}

test "data within a decade can have evenly spaced values, but never zero" {
  expect proposed("41", "47").has("40 42 44 46 48")
  expect not proposed("1", "9").any(ticks => ticks.starts_with("0 "))
}

test "flat data is in the middle" {
  expect proposed("1", "1") == ["0.5 1 2", "0.3 1 3", "0.1 1 10"]
}

test "the widest range of floats has few ticks" {
  expect proposed("5e-324", "1.7e308").has("1e-400 1e-200 1 1e200 1e400")
}

test "there's always a proposal, and its ticks rise, with none to spare" (sample: Sample) {
  data = sample.range()
  if not data.low.is_positive() or data.is_flat() { return }
  expect proposals(data).size > 0
  for proposal in proposals(data) {
    ticks = proposal.ticks
    for i in 1..ticks.size { expect ticks[i - 1].compare(ticks[i]) < 0 }
    expect ticks[1].compare(data.low) > 0 and ticks[ticks.size - 2].compare(data.high) < 0
  }
}
