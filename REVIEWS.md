# Reviews

## 2027-01-07, at 3239811, after `--short`
I found no bug.

### What I tried
- 40,000 random rows, with and without `--short`, against a checker of my own in exact fractions. They had flat and very narrow data, both ends of a double's range, each limit of `--short`, widths from 1 to 2147483647, and `whole`, `include` and `group` together. I checked reach, spacing, whole ticks, shared axes, short labels, crowding and refusals, but not which axis looks best or the old axis's faults.
- The same rows shuffled got the same axes. Without `--short`, both output streams matched the build from before that option. With it, the old axes, the `data` lines and the bad rows didn't change.
- Odd input: byte-order marks, CRLF, line breaks and quotes in cells, repeated rows and headers, a file cut short, text that's nearly a number, control characters, invalid UTF-8, and the program's own report.
- Links to the program and to the input, a closed pipe, a closed output and a full disk.
- Size: 500,000 charts took 52 s and about 230 MB. 300,000 included values, a number of 100,000 digits, and a group of 50,000 with such a member each took under 2 s.

### For the owner to decide
1. **`--short` can write more than the three digits that the ticket allows, and can make a chart worse.** This is the open question in NOTES.md. `a,linear,1000000,1010000,400` gets 1M, 1.002M, 1.004M and so on. `d,linear,25001,25001,80` is the same without `--short`, as 25000, 25001, 25002. With it, the labels are 25k, 25.001k, 25.002k, which are longer and are reported as crowded. Should such an axis keep its usual labels?
2. **A width of `400.0` makes a bad row,** with the message that it has to be a whole number of pixels. Some exporters write whole numbers that way when a column has empty cells. Should it be read as 400?
3. **One stray quote stops the whole report,** as in the unquoted name `12" pipe`. NOTES.md says so of malformed CSV, and the message names the line. Should the other rows still be compared?
