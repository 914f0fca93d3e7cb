# Reviews

## 2027-01-07, at 3239811, after `--short`
I found no bug.

### What I tried
- 40,000 random rows, with and without `--short`, against a checker of my own in exact fractions. They had flat and very narrow data, both ends of a double's range, each limit of `--short`, widths from 1 to 2147483647, and `whole`, `include` and `group` together. I checked reach, spacing, whole ticks, shared axes, short labels, crowding and refusals, but not which axis looks best or the old axis's faults.
- The same rows shuffled got the same axes. Without `--short`, both output streams matched the build from before that option. With it, the old axes, the `data` lines and the bad rows didn't change.
- Odd input: byte-order marks, CRLF, line breaks and quotes in cells, repeated rows and headers, a file cut short, text that's nearly a number, control characters, invalid UTF-8, and the program's own report.
- Links to the program and to the input, a closed pipe, a closed output and a full disk.
- Size: 500,000 charts took 52 s and about 230 MB. 300,000 included values, a number of 100,000 digits, and a group of 50,000 with such a member each took under 2 s.

### For the owner to decide
1. **`--short` can write more than the three digits that the ticket allows, and can make a chart worse.** This is the open question in NOTES.md. `a,linear,1000000,1010000,400` gets 1M, 1.002M, 1.004M and so on. `d,linear,25001,25001,80` is the same without `--short`, as 25000, 25001, 25002. With it, the labels are 25k, 25.001k, 25.002k, which are longer and are reported as crowded. Should such an axis keep its usual labels?
2. **A width of `400.0` makes a bad row,** with the message that it has to be a whole number of pixels. Some exporters write whole numbers that way when a column has empty cells. Should it be read as 400?
3. **One stray quote stops the whole report,** as in the unquoted name `12" pipe`. NOTES.md says so of malformed CSV, and the message names the line. Should the other rows still be compared?

## 2027-01-07, at 33706b5, where the last review didn't look
I found no bug.

### What I tried
- Which axis is chosen, the old axis's faults, the name of each change, crowding and the ends of the new bar, against a model of my own that weighs more steps than the program does. That was about 38,000 charts that mix `whole`, `include` and `group`, each with and without `--short`. Two differed, both very narrow logarithmic charts whose labels were under a millionth of a pixel too close. The owner has allowed approximate distances there.
- About 12,000 flat or very narrow charts, with and without `--short`. An axis that was already whole stayed with `whole`, flat data got a tick on each side, and other spellings of the same numbers changed nothing.
- `--changed` and `--brief`, alone and together, against the full report for 100,000 grouped charts.
- Input: line numbers after blank lines and quoted line breaks, lone CRs, UTF-16, no-break spaces, direction marks, empty rows, 200,000 columns and odd arguments.
- Running it: a 40 s pause in mid-report, slow readers and writers, a non-blocking output, a closed or full standard error, six runs at once, an empty environment, no main.foreign, and appending the report to its own input.
- Size: 300,000 bad rows, or a mixed group of that many, took under 1 s. Charts that span a double's whole range were the slowest, at about 700 a second.

### For the owner to decide
1. **A whole logarithmic chart with very narrow data can get a whole decade.** `c,log,1000.4,1000.5,400,yes` gets 1000, 10000, so its bar is a dot at the left end, and it's reported as the same. On a linear scale it gets 1000, 1001, as does logarithmic data from 1000.3 to 1000.6. That follows the weights, since both axes are mostly unused and the decade is rounder. Should the shorter axis win?
2. **A no-break space isn't dropped from around a cell, and nothing warns of it.** Text pasted from a web page often has one. With one after `Stores`, a chart is in a group of its own, though both `data` lines seem to name the same group. With one after the heading `whole`, that column is ignored, and 2015 to 2025 gets a tick at 2017.5. Both runs exit with 0. Should such spaces be dropped too?
