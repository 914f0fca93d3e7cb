# ticks

Picks round numbers for chart axes in exact decimals, and reports which saved charts would look different. It replaces the choosing in an older C module (legacy/axis.c), which uses floats. That module still measures the labels, and draws the old axis for comparison.

## Running it
`stet build` writes tmp/main, and needs a C compiler. Keep the folder tmp/main.foreign beside it.

    tmp/main examples/charts.csv
    tmp/main --changed --brief examples/charts.csv

`--changed` leaves out the charts that stay the same, and `--brief` leaves out the drawings. With no file, it reads standard input:

    $ printf 'name,scale,min,max\nLoad,linear,1,1.5\n' | tmp/main
    Load: fixed (data runs off the top)
      data    1 to 1.5, linear, 400 px
      old     #############################################################>>
              +--------------+--------------+--------------+--------------+
             1.0            1.1            1.2            1.3            1.4
      new     #############################################################
              +-----------+-----------+-----------+-----------+-----------+
             1.0         1.1         1.2         1.3         1.4         1.5

    1 of 1 chart would look different: 1 fixed

The input is CSV with the columns `name`, `scale` (`linear` or `log`), `min`, `max` and, optionally, `width`, which is the axis's length in pixels (400 if it's left out). Numbers may have any count of digits, and an exponent, within the range of a double.

Each chart gets the first of these that applies:

| Change | Meaning |
|-|-|
| refused | The axis is logarithmic, and the data includes zero or a negative value. |
| fixed | The old axis had repeated labels, a negative zero, a label that doesn't match its tick or data that runs off the scale, or it had no usable scale. |
| rescaled | The ends of the axis move, so the bars change length. |
| respaced | The ends stay, and the ticks between them move. |
| relabeled | The same ticks are written differently, as in 1000000 for 1e+06. |
| same | Nothing changes. |

It exits with 0, with 1 if an axis was refused, with 2 if a row or the input couldn't be read, or with 3 if the report couldn't be written. It compares about 12,000 charts a second.

## What's proved
These hold for every axis that's chosen, whatever widths the C module reports:
- The first tick is at or below the smallest value, and the last is at or above the largest.
- The ticks of a linear axis rise by exactly the same decimal step.
- An axis is refused if it's logarithmic and the data includes zero or a negative value, and in no other case. Every tick of a logarithmic axis is positive.
- A chart is reported as the same exactly when its old and new labels are identical and no fault was found in the old axis. Finding those faults is only tested.

## What's checked at run time
No two ticks have the same label, and each label reads back as exactly its tick's value and isn't a negative zero. That's checked for every axis before it's used, and the program would stop rather than show one that fails.

## What's only tested
- Reading the CSV and its numbers, which the proofs start from, and printing the drawings and the summary.
- That choosing always finishes with an axis, that logarithmic ticks rise, and which axis looks best. The weighing uses floats, but a tick's value never comes from one.
- Telling rescaled, respaced and relabeled apart.
- All of the C code, which runs in a sandbox.

test/rules.py also checks the rules on what the built program prints for over 20,000 charts, using Python's exact fractions.
