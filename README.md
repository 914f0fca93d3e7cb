# ticks

Picks round numbers for chart axes in exact decimals, and reports which saved charts would look different. It replaces the choosing in an older C module (legacy/axis.c), which uses floats. That module still measures the labels, and draws the old axis for comparison.

## Running it
`stet build` writes tmp/main, and needs a C compiler. Keep the folder tmp/main.foreign beside it.

    tmp/main examples/charts.csv
    tmp/main --changed --brief examples/charts.csv

`--changed` leaves out the charts that stay the same, and `--brief` leaves out the drawings. With no file, it reads standard input:

    $ printf 'name,scale,min,max\nLoad,linear,1,1.5\n' | tmp/main
    Load: fixed (data runs off the top)
      data    1 to 1.5, linear, 400 px
      old     #############################################################>>
              +--------------+--------------+--------------+--------------+
             1.0            1.1            1.2            1.3            1.4
      new     #############################################################
              +-----------+-----------+-----------+-----------+-----------+
             1.0         1.1         1.2         1.3         1.4         1.5

    1 of 1 chart would look different: 1 fixed

The input is CSV with the columns `name`, `scale` (`linear` or `log`), `min`, `max` and, optionally, `width`, which is the axis's length in pixels (400 if it's left out). Numbers may have any count of digits, and an exponent, within the range of a double. A width's exact value has to be whole, from 1 to 2147483647, so `400.0` and `4e2` are both 400.

Whatever Unicode counts as white space, such as a no-break space, is dropped from both ends of every cell and heading. In a quoted cell it's dropped both just inside and just outside the quotes. In a cell that doesn't begin with a quote, spaces aside, each quote is an ordinary character, as in `12" pipe`.

Three more optional columns say what a chart's axis needs. An empty cell asks for nothing. examples/needs.csv has a sample of each.

| Column | Meaning |
|-|-|
| whole | `yes` or `no`. With `yes`, every tick is a whole number, though the data needn't be. A logarithmic chart that would have to reach between 0 and 1 is then a bad row. |
| include | Numbers that the axis has to reach, separated by spaces, such as 0 for bars. On a logarithmic scale they have to be above 0. |
| group | A name, in which case matters. Charts with the same one share an axis, chosen for all of their data and included values at the narrowest one's width. If they differ in scale or in being whole, each is a bad row. Bad rows and refused charts aren't members. |

They only affect the new axis. Both bars still show the chart's own data, and its `data` line says what it asked for:

    data    35 to 97, linear, 400 px, whole, including 0 1.2e2, group Stores

`--short` labels big numbers on the new axes as 25k, 1.5M, 2B and 3T. An axis needs a tick of 10,000 or more for that, so years are left alone, and NOTES.md has the exact rules. A label is never rounded. If one needs more than three digits, as 102.5k and 10.25k do, the axis keeps its usual labels unless the longest short one is no longer than the longest of those. Axes are weighed by the labels that they'd show, so a narrow chart may get other ticks. The old axis and the `data` line stay as they are, and the input can't use these letters.

Each chart gets the first of these that applies:

| Change | Meaning |
|-|-|
| refused | The axis is logarithmic, and the data includes zero or a negative value. |
| fixed | The old axis had repeated labels, a negative zero, a label that doesn't match its tick or data that runs off the scale, or it had no usable scale. |
| rescaled | The ends of the axis move, so the bars change length. |
| respaced | The ends stay, and the ticks between them move. |
| relabeled | The same ticks are written differently, as in 1000000 for 1e+06, or 25k for 25000. |
| same | Nothing changes. |

It exits with 0, with 1 if an axis was refused, with 2 if a row or the input couldn't be read, or with 3 if the report couldn't be written. A closed pipe, as with `| head`, ends it quietly with 141. It compares about 8,000 charts a second.

## What's proved
These hold for every new axis that's chosen, with or without `--short`, whatever label widths the C module reports:
- The axis reaches the chart's `min`, `max` and `include` values, exactly as they're written, whether or not it's in a group.
- Each tick is greater than the one before it, and every tick of a logarithmic axis is positive.
- The ticks of a linear axis rise by exactly the same decimal step. That step is 1, 2, 2.5 or 5 times a power of ten, and every tick is a multiple of it, so an axis that crosses zero has a tick there.
- No two ticks have the same label. Each label stands for exactly its tick's value, and is never a negative zero. src/numerals.stet defines what a label stands for.
- An axis is refused if it's logarithmic and the data includes zero or a negative value, and in no other case.
- Every tick of a whole chart is a whole number. A whole logarithmic chart that reaches between 0 and 1 can't have such an axis. That it becomes a bad row is only tested, and a check at run time would stop the program if one got through.
- The members of a group get identical ticks and labels. If they differ in scale or in being whole, each becomes a bad row. Grouping drops no other chart, and keeps their order.
- With `--short`, an axis gets letters exactly when it has a tick of 10,000 or more, none of 1e15 or more, and none between 0 and 0.001, ignoring signs, unless some label would have more than three digits before its letter and the longest would be longer than the longest usual one. Each of its ticks from 1,000 up then takes the largest of k, M, B and T that it reaches. No other label has one of those letters. The lengths here are those of the labels that the program writes, and it's only tested that they have no needless digits.

These hold for every comparison of an old axis with a new one:
- A chart is the same exactly when its old and new labels are identical and no fault was found in the old axis. It's fixed exactly when a fault was found and it isn't refused.
- Any other chart that isn't refused is rescaled if its first or last label has another value, relabeled if every label keeps its value, and otherwise respaced.
- An old axis with no usable scale is given just that fault. On any other, repeated labels and a negative zero are found exactly when they're there.
- On a usable linear old axis, a misplaced label or data that runs off the scale is found exactly when it's out by half a pixel or more. The data here is the chart's min and max, rounded to floats as in today's chart.
- If a linear chart is the same, each old tick is within half a pixel of the new one's value, and the exact data runs off the old axis by less than that.

The proofs cover choosing an axis and comparing two, in runs that finish. They don't cover how those steps are joined, or the printing. So it's only tested that the report shows the very axis that was chosen, with its group's ticks and its short labels, and that the old axis has the C module's own ticks and labels.

## What's only tested
- Splitting the CSV into cells, dropping the spaces around them, finding its columns, reading the scale, the width, `whole` and the group's name, which rows are accepted, and the order and wording of the bad ones.
- That included values and groups give the very axis that one stretched chart would get, and so that it doesn't depend on the order of the rows or on `--changed`.
- That a whole chart gets the best whole axis, including the shortest for very narrow logarithmic data, that one that's already whole stays, and that a chart that asks for nothing isn't affected by the others.
- That a short label has no exponent and no zeros at the end of a fraction, and that axes are weighed by the labels that they'd show.
- Reading `--short` from the command line, that an axis without letters has just the usual labels for its ticks, and that it leaves the old axis, its faults, the `data` line and the bad rows alone.
- Rounding each chart's values to floats, giving them to the C module, and turning its floats into decimals.
- Finding a misplaced label or data that runs off the scale on a logarithmic old axis, where distances use floats.
- Printing the report, including that each label is drawn under its own tick.
- That labels keep 8 pixels apart or the report says that they're crowded, and that no other allowed axis would fit better. On a linear axis the gaps are measured exactly. On a logarithmic one they use floats, which are exact for whole decades. A tick's value never comes from a float.
- Which axis looks best, the patterns that logarithmic ticks follow, and the ticks for flat data.
- Telling when the old module has no usable axis.
- All of the C code, which runs in a sandbox.
- That the program never stops with a panic.

Five scripts check what the built program prints, using Python's exact fractions, and floats for logarithms. They call the C module themselves, so they need `cc`.
- test/rules.py checks the ticks, both drawings, the old axis's faults and the change, for over 30,000 charts.
- test/spacing.py measures the labels of 20,000 charts, and tries the other allowed axes for each crowded one.
- test/choice.py rates every allowed axis for about 5,000 charts, most of them made to be at the limit for spacing or for wasted room.
- test/needs.py checks `whole`, `include` and `group` against a plain model, for about 12,000 charts.
- test/short.py checks `--short` against a plain model and the usual report, for about 7,000 charts, most of them near one of its limits.

test/large.py checks that 100,000 charts take about as long with groups as without.
