import ./samples { exact, range }

fn drawn(scale: Scale, data: Range, ticks: Str, faults: [Fault] = []) -> Text {
  labels: List<Text> = ticks.words().map(word => "{word}")
  draw("old", scale, data, labels.map(label => exact(label)), labels, faults).trim_end()
}

test "the bar shows where the data is" {
  expect drawn(:linear, range("5", "25"), "0 10 20 30") == """
      old               #########################################
              +-------------------+-------------------+-------------------+
              0                  10                  20                  30
    """
}

test "arrows show that the data runs off the scale" {
  expect drawn(:log, range("0", "11"), "1 2 5 10", [:off_top, :off_bottom]) == """
      old   <<#############################################################>>
              +-----------------+-----------------------+-----------------+
              1                 2                       5                10
    """
}

test "labels that would touch go on another line" {
  expect drawn(:linear, range("0", "0"), "0.000000 1.000000 2.000000 10.000000") == """
      old     #
              +-----+-----+-----------------------------------------------+
          0.000000    2.000000                                        10.000000
                1.000000
    """
}
