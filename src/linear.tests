import ./labels
import ./samples { Sample, range }

fn proposed(low: Str, high: Str) -> List<Text> {
  proposals(range(low, high)).map(proposal => labels.usual_labels(proposal.ticks).join(" "))
}

test "each round step of a likely size is proposed" {
  expect proposed("-0.1", "0.3") == [
    "-0.10 -0.05 0.00 0.05 0.10 0.15 0.20 0.25 0.30",
    "-0.1 0.0 0.1 0.2 0.3",
    "-0.2 0.0 0.2 0.4",
    "-0.25 0.00 0.25 0.50",
    "-0.5 0.0 0.5",
    "-1 0 1",
    "-2 0 2",
  ]
}

test "flat data is in the middle, between its neighbors in the last nonzero digit" {
  expect proposed("5.37", "5.37") == ["5.36 5.37 5.38"]
  expect proposed("0", "-0") == ["-1 0 1"]
  expect proposed("-300", "-300") == ["-400 -300 -200"]
  expect proposed("100", "100") == ["0 100 200"]
  expect proposed("5.00", "5.00") == ["4 5 6"]
  expect proposed("0.00", "0.00") == ["-1 0 1"]
}

test "no proposal has a tick to spare" (sample: Sample) {
  data = sample.range()
  if data.is_flat() { return }
  for proposal in proposals(data) {
    ticks = proposal.ticks
    expect ticks[1].compare(data.low) > 0 and ticks[ticks.size - 2].compare(data.high) < 0
  }
}
