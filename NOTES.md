# Notes

## Open questions
None.

## Rules that must always hold
1. My data never runs off the scale: the axis reaches the smallest and the largest value, and every value in `include`.
2. No two ticks have the same label.
3. The ticks of a linear axis are exactly evenly spaced, in decimal.
4. A logarithmic axis is refused when my data includes zero or a negative value, and nothing else is refused.
5. A label says exactly where its tick is, and is never a negative zero. 25k stands for 25000.
6. A chart is only reported as the same if it would look the same.
7. Every tick of a whole chart is a whole number.
8. The members of a group have identical ticks and labels, whatever the order of the rows and whichever of them `--changed` hides.
9. A chart that asks for nothing is reported as it would be without the columns `whole`, `include` and `group`, whatever the other charts ask for.
10. An axis only gets short labels, or is weighed by them, with `--short`. That option never changes the old axis, its faults, the `data` line, or which rows are bad or refused.
11. Spaces of any kind at either end of an unquoted cell or heading never change the report.

## Other rules
### Choosing an axis
Here the data takes in any included values, and those of a group's other members.
- A step that would cut the data into more than 15 intervals isn't considered.
- Logarithmic ticks are 1-2-5 or 1-3 in each decade, each decade, or every 2, 3, 5, 10, 20, 30, 50 and so on decades, up to four for each decade that the data touches. Data within a decade or so may get evenly spaced values instead.
- This is the order of preference:
  1. An axis that's mostly unused, which means more than three quarters of it, comes after any that isn't.
  2. Then the fewest overlaps come first. Labels overlap if they're less than 8 pixels apart, and the report then says that they're crowded.
  3. Then the least unused comes first, but only among mostly unused axes for a whole logarithmic chart whose data isn't flat. So 1000.4 to 1000.5 gets 1000, 1001.
  4. Then the usual weights decide, which are for roundness, spacing and wasted room. The ideal gap between ticks is 80 pixels, but the ideal is never fewer than 2 intervals or more than 10.
- A whole chart gets the best of the axes whose ticks are all whole, so one that's already whole stays. If its data is so narrow that all of those are mostly unused, steps of 1, 2, 5 and 10 are weighed, and no longer one, even when the labels are crowded. So in 20 pixels, 4.9 to 5.1 gets 4, 6, and 1000.3 to 1000.4 is crowded with 1000, 1001.
- Data is flat if min equals max, and its axis goes past that value on both sides. A linear one goes by one in the last digit that isn't zero, however the value was written, even if its labels are crowded. So 5.37 gets 5.36, 5.37, 5.38; 100 gets 0, 100, 200; 5.00 gets 4, 5, 6; and zero gets -1, 0, 1. On a whole chart, linear data between two whole numbers gets those two, and logarithmic data at 1 gets 1, 10, which only goes past it on one side.

### The report
- An axis's usual labels are in scientific notation when that shortens the longest by five characters or more.
- An old axis isn't at fault for a misplaced label or an overhang of less than half a pixel. It only has floats, so its ticks and its bar's ends are taken to be at the shortest decimals that give theirs.
- A drawing is the same length whatever the chart's width, so its labels may take several lines where the real ones fit on one.
- A group's member is only crowded if the labels are too close at its own width. A refused chart's `data` line names its group, though it isn't a member.
- Control characters in a chart's or a group's name are shown as U+FFFD, in messages too. Groups are told apart by their names as written.

### Reading
- Column names, scales, `yes` and `no` may be in either case. Other columns are ignored, even if they share a name. A column that's used can only be there once.
- An included value is read as min is. Tabs and line breaks separate the values as spaces do, but a no-break space doesn't.
- Malformed CSV stops the run before any report. That includes an unclosed quoted cell, text after a closing quote, and a row with more or fewer cells than the header, such as a line of only spaces.
- Lines end in LF or CR LF. Any other CR is white space at either end of a cell, and is malformed CSV in the middle of an unquoted one. A file that has a CR and no LF is malformed too.
