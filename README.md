# ticks

`ticks` picks round numbers for chart axes, and reports which of your saved charts would look different with them.

Today's charts get their ticks from an older C module, legacy/axis.c. It uses floats, so some charts have repeated labels, a negative zero or a bar that runs off the scale. This program chooses ticks in exact decimals instead. It still uses the C module to measure labels, and to show each old axis beside the new one.

## Running it
Run `stet build`, which needs a C compiler. It writes the program to tmp/main, and the folder tmp/main.foreign has to stay beside it.

Give the program a CSV file with a row for each chart, as in `tmp/main examples/charts.csv`. With no file, it reads standard input:

    $ printf 'name,scale,min,max\nLoad,linear,1,1.5\n' | tmp/main
    Load: fixed (data runs off the top)
      data    1 to 1.5, linear, 400 px
      old     #############################################################>>
              +--------------+--------------+--------------+--------------+
             1.0            1.1            1.2            1.3            1.4
      new     #############################################################
              +-----------+-----------+-----------+-----------+-----------+
             1.0         1.1         1.2         1.3         1.4         1.5

    1 of 1 chart would look different: 1 fixed

The bar of `#` is the chart's data, each `+` is a tick, and `>>` shows where the data runs off the scale. The word after a chart's name is the first of these that applies:

| Change | Meaning |
|-|-|
| refused | The axis is logarithmic, and the data includes zero or a negative value. |
| fixed | The old axis had repeated labels, a negative zero, a label that doesn't match its tick or data that runs off the scale, or it had no usable scale. |
| rescaled | The ends of the axis move, so the bars change length. |
| respaced | The ends stay, and the ticks between them move. |
| relabeled | The same ticks are written differently, as in 1000000 for 1e+06, or 25k for 25000. |
| same | Nothing changes. |

There are three options:
- `--changed` leaves out the charts that stay the same.
- `--brief` leaves out the drawings.
- `--short` labels big numbers on the new axes as 25k and 1.5M. See [Short labels](#short-labels).

The program exits with 0, with 1 if an axis was refused, with 2 if a row or the input couldn't be read, or with 3 if the report couldn't be written. A closed pipe, as with `| head`, ends it quietly with 141. It compares about 8,000 charts a second.

## The input
The first row names the columns. Only `name`, `scale`, `min` and `max` are required, and an empty cell in any other column is the same as leaving that column out.

| Column | Meaning |
|-|-|
| name | This is what the report calls the chart. |
| scale | This is `linear` or `log`. |
| min, max | These are the ends of the data. They may have any count of digits, and an exponent, within the range of a double. |
| width | This is the axis's length in pixels, which is 400 by default. Its exact value has to be whole, from 1 to 2147483647, so `400.0` and `4e2` are both 400. |
| whole | With `yes`, every tick is a whole number, though the data needn't be. The default is `no`. |
| include | These are numbers that the axis has to reach, separated by spaces. The chart gets the axis that it would if its data were stretched to take them in. Zero is never added unasked, so a bar chart has to include it. |
| group | Charts with the same name here share an axis, and case matters. It's the axis that one chart would get for all of their data and included values, at the narrowest one's width. |

The last three only affect the new axis, and both bars still show the chart's own data. examples/needs.csv has a sample of each. A chart's `data` line says what it asked for:

    data    35 to 97, linear, 400 px, whole, including 0 1.2e2, group Stores

A row with a wrong value, or with min above max, is a bad row. Bad rows are named on standard error, in line order, and the other rows are still compared. A row is also bad in these cases:
- It's logarithmic, and `include` has zero or less, even if its data would be refused.
- It's whole and logarithmic, and its lowest value, counting the included ones, is above 0 and below 1.
- It's in a group whose members differ in scale or in being whole. A refused chart, or a row that's bad for another reason, isn't a member.

White space of any kind that Unicode has, such as a no-break space, is dropped from both ends of every cell and heading, both inside and outside any quotes. If a cell doesn't then begin with a quote, its quotes are ordinary characters, as in `12" pipe`.

## Short labels
With `--short`, a new axis on either scale gets short labels if it passes two tests, in which signs are ignored. Otherwise the whole axis keeps its usual labels.
1. It has a tick of 10,000 or more, so years are left alone. It has none of 1e15 or more, and none above 0 and below 0.001.
2. No label needs more than three digits before its letter, as 102.5k and 10.25k do, or else the longest short label is no longer than the longest usual one.

Each tick from 1,000 up then takes the largest of `k`, `M`, `B` and `T` that it reaches, and a smaller one is written in full. A label is never rounded, and no fraction ends in a zero, so an axis may have 0.01, 500, 2.5k and 1M.

Axes are weighed, and called crowded, by the labels that they'd show, so a narrow chart may get other ticks. The input can't use these letters.

[NOTES.md](NOTES.md) has the finer rules, such as how an axis is chosen.

## What's proved
The proofs cover choosing an axis and comparing two, in runs that finish. They don't cover how those steps are joined, or the printing.

These hold for every new axis that's chosen, with or without `--short`, whatever label widths the C module reports:
- The axis reaches the chart's `min`, `max` and `include` values, exactly as they're written, whether or not it's in a group.
- Each tick is greater than the one before it, and every tick of a logarithmic axis is positive.
- The ticks of a linear axis rise by exactly the same step, which is 1, 2, 2.5 or 5 times a power of ten. Every tick is a multiple of it, so an axis that crosses zero has a tick there.
- No two ticks have the same label. Each label stands for exactly its tick's value, as src/numerals.stet defines that, and is never a negative zero.
- An axis is refused if it's logarithmic and the data includes zero or a negative value, and in no other case.
- Every tick of a whole chart is a whole number.
- The members of a group get identical ticks and labels, or become bad rows if they differ in scale or in being whole. Grouping drops no other chart, and keeps their order.
- An axis gets letters exactly when `--short` is on and it passes the two tests above. Each tick from 1,000 up then takes the largest letter that it reaches, and no other label has one.

These hold for every comparison of an old axis with a new one:
- A chart is the same exactly when its old and new labels are identical and no fault was found in the old axis.
- It's fixed exactly when a fault was found and it isn't refused.
- Any other chart that isn't refused is rescaled if its first or last label has another value, relabeled if every label keeps its value, and otherwise respaced.
- An old axis with no usable scale is given just that fault. On any other, repeated labels and a negative zero are found exactly when they're there.
- On a usable linear old axis, a misplaced label or data that runs off the scale is found exactly when it's out by half a pixel or more. The data here is the chart's min and max, rounded to floats as in today's chart.
- If a linear chart is the same, each old tick is within half a pixel of the new one's value, and the exact data runs off the old axis by less than that.

## What's only tested
**Reading.** Tests cover how the options are read, how the CSV is split into cells and trimmed, and how its columns are found. They cover the scale, the width, `whole` and the group's name, which rows are accepted, and the order and wording of the bad ones. It's only tested that a whole logarithmic chart that reaches between 0 and 1 becomes a bad row. A check at run time would stop the program if one got through.

**Choosing.** It isn't proved that an axis is the best one. These are only tested:
- The best allowed axis is chosen, including for flat data, for whole charts and for very narrow ones. An axis that's already whole stays.
- Logarithmic ticks follow their patterns.
- Labels keep 8 pixels apart, or else the report says that they're crowded and no other allowed axis would fit better. The gaps are measured exactly on a linear axis. On a logarithmic one they use floats, which are exact for whole decades. A tick's value never comes from a float.
- Included values and groups give the very axis that one stretched chart would get, whatever the order of the rows, and with or without `--changed`.
- A chart that asks for nothing isn't affected by the others.

**Labels.** The proof about `--short` compares the lengths of the labels that the program writes. It's only tested that those have no needless digits, and that a short one has no exponent. It's also only tested that axes are weighed by the labels that they'd show, that an axis without letters has just its usual labels, and that `--short` leaves the old axis, its faults, the `data` line and the bad rows alone.

**The old axis.** All of the C code is only tested, and runs in a sandbox. Tests also cover how a chart's values are rounded to floats and given to it, how its floats become decimals, and that the old axis has the C module's own ticks and labels. Telling when it has no usable axis is only tested. So is finding a misplaced label or data that runs off the scale on a logarithmic old axis, where distances use floats.

**The report.** It's only tested that the report shows the very axis that was chosen, with its group's ticks and its short labels, that each label is drawn under its own tick, and that the program never stops with a panic.

## Running the checks
`stet prove --thorough` proves the claims, and `stet test --thorough --scripts` runs the tests. Each module's tests are beside it in src/. Those in src/main.tests and src/end_to_end/ run the whole command.

The scripts in test/ run the built program, and need Python and `cc`. The first five compare its report with test/model.py, a slow model that uses exact fractions, and floats for logarithms.
- test/rules.py checks the ticks, both drawings, the old axis's faults and the change, for over 30,000 charts.
- test/spacing.py measures the labels of 20,000 charts, and tries the other allowed axes for each crowded one.
- test/choice.py rates every allowed axis for about 5,000 charts, most of them made to be at the limit for spacing or for wasted room.
- test/needs.py checks `whole`, `include` and `group`, for about 12,000 charts.
- test/short.py checks `--short`, for about 7,000 charts, most of them near one of its limits.
- test/large.py checks that 100,000 charts take about as long with groups as without.
- test/run.sh checks the exit codes, and numbers of 50,000 digits.
