import ./samples { chart, compared, exact }

fn change_of(row: Str) -> Change { compared(chart(row)).change }

test change_of {
  "linear,0,97,400"            => :same
  "linear,0,0.8,800"           => :same
  "log,1,90000,400"            => :same
  "linear,0,5000000,400"       => :relabeled
  "log,1,100,480"              => :respaced
  "linear,0,125,400"           => :rescaled
  "linear,1,1.5,400"           => :fixed
  "linear,-1,0,800"            => :fixed
  "linear,2000000,2000002,160" => :fixed
  "linear,-1e308,1e308,400"    => :fixed
  "log,0,1000,400"             => :refused
  "log,-2,-1,400"              => :refused
}

test "a refused chart still has its old axis" {
  comparison = compared(chart("log,0,1000,400"))
  expect comparison.before is not none and comparison.after is none
  expect comparison.faults == [:off_bottom]
}

test "as many ticks between the same ends can still be in other places" {
  comparison = compared(chart("linear,0,100,160"))
  (some(before), some(after)) = (comparison.before, comparison.after) else panic("both are drawn")
  moved = OldAxis {
    ..before,
    ticks: [exact("0"), exact("40"), exact("100")],
    labels: ["0", "40", "100"],
  }

  expect after.labels == ["0", "50", "100"] and difference(moved, after) == :respaced
}

test "an included value moves the new axis, and leaves the old one and its faults" {
  plain = compared(chart("linear,1,1.5,400"))
  stretched = compared(chart("linear,1,1.5,400,0 2", ["include"]))
  expect stretched.after == compared(chart("linear,0,2,400")).after
  expect stretched.before == plain.before and stretched.faults == [:off_top]
}

test "an included value doesn't save a chart from being refused" {
  expect compared(chart("log,0,10,400,1", ["include"])).change == :refused
}
