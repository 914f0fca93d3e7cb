# Notes

## Open questions
- **How are charts saved?** SPEC.md doesn't say. They're taken to be rows of a CSV file, each with a name, a scale, the smallest and largest data values, and the axis's length in pixels.
- **Should a bar chart's axis start at zero?** A saved range doesn't say what kind of chart it's for, so zero is never added. Save 0 as the minimum to get it.
- **Should flat data get a longer step when its labels don't fit?** It doesn't, so 5.37 to 5.37 in 50 pixels is reported as crowded with 5.36, 5.37, 5.38, though 5, 6 would fit.

## Rules that must always hold
1. My data never runs off the scale: the axis includes the smallest and the largest value.
2. No two ticks have the same label.
3. The ticks of a linear axis are exactly evenly spaced, in decimal.
4. A logarithmic axis is refused when my data includes zero or a negative value, and nothing else is refused.
5. A label says exactly where its tick is, and is never a negative zero.
6. A chart is only reported as the same if it would look the same.

## Other rules
- A linear step is 1, 2, 2.5 or 5 times a power of ten, and every tick is a multiple of it, so an axis that crosses zero has a tick there.
- Logarithmic ticks are 1-2-5 or 1-3 in each decade, each decade, or every 2, 3, 5, 10, 20, 30, 50 and so on decades. Data within a decade or so may get evenly spaced values instead.
- The ideal gap between ticks is 80 pixels, but the ideal is never fewer than 2 intervals or more than 10. A step that would cut the data into more than 15 intervals isn't considered.
- Labels keep 8 pixels apart, unless every axis that allows that would leave more than three quarters of its length unused. Then the axis with the fewest overlaps is used, and the report says that it's crowded.
- If min equals max, the axis goes past that value on both sides. On a linear axis it goes by one in the last digit that isn't zero, however the value was written. So 5.37 gets 5.36, 5.37, 5.38; 100 gets 0, 100, 200; and 5.00 gets 4, 5, 6. Zero gets -1, 0, 1.
- An axis is written in scientific notation when that shortens its longest label by five characters or more.
- An old axis isn't at fault for a misplaced label or an overhang of less than half a pixel. It only has floats, so its ticks and its bar's ends are taken to be at the shortest decimals that give theirs.
- A drawing is the same length whatever the chart's width, so its labels may take several lines where the real ones fit on one.
- A row with a wrong value, or with min above max, is named on standard error, and the other rows are still compared. Malformed CSV stops the run before any report. That includes a row with more or fewer cells than the header, such as a line of only spaces.
- Column names and scales may be in either case, spaces around a cell are dropped, and other columns are ignored, even if they share a name. A column that's used can only be there once.
- Control characters in a chart's name are shown as U+FFFD.
