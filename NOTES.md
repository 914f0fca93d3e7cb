# Notes

## Open questions
None.

## Rules that must always hold
1. My data never runs off the scale: the axis reaches the smallest and the largest value, and every value in `include`.
2. No two ticks have the same label.
3. The ticks of a linear axis are exactly evenly spaced, in decimal.
4. A logarithmic axis is refused when my data includes zero or a negative value, and nothing else is refused.
5. A label says exactly where its tick is, and is never a negative zero. 25k stands for 25000.
6. A chart is only reported as the same if it would look the same.
7. Every tick of a whole chart is a whole number.
8. The members of a group have identical ticks and labels, whatever the order of the rows and whichever of them `--changed` hides.
9. A chart that asks for nothing is reported as it would be without the columns `whole`, `include` and `group`, whatever the other charts ask for.
10. Without `--short`, no axis gets short labels or is weighed by them.
11. `--short` never changes the old axis, its faults, the `data` line, or which rows are bad or refused.
12. Spaces of any kind at either end of an unquoted cell or heading never change the report.

## Other rules
- A linear step is 1, 2, 2.5 or 5 times a power of ten, and every tick is a multiple of it, so an axis that crosses zero has a tick there.
- Logarithmic ticks are 1-2-5 or 1-3 in each decade, each decade, or every 2, 3, 5, 10, 20, 30, 50 and so on decades. Data within a decade or so may get evenly spaced values instead.
- The ideal gap between ticks is 80 pixels, but the ideal is never fewer than 2 intervals or more than 10. A step that would cut the data into more than 15 intervals isn't considered.
- Labels keep 8 pixels apart, unless every axis that allows that would leave more than three quarters of its length unused. Then the axis with the fewest overlaps is used, and the report says that it's crowded.
- If min equals max, the axis goes past that value on both sides. On a linear axis it goes by one in the last digit that isn't zero, however the value was written. So 5.37 gets 5.36, 5.37, 5.38; 100 gets 0, 100, 200; and 5.00 gets 4, 5, 6. Zero gets -1, 0, 1. It keeps that step even when its labels are crowded.
- A whole chart gets the best of the axes whose ticks are all whole, so an axis that's already whole stays. Flat linear data between whole numbers gets those two, so 5.37 gets 5, 6. Flat logarithmic data at 1 gets 1, 10, which only goes past it on one side.
- If a whole chart's data is so narrow that every whole axis is more than three quarters unused, steps of 1, 2, 5 and 10 are weighed, and no longer one, even when the labels are crowded. So 4.9 to 5.1 in 20 pixels gets 4, 6, and 1000.3 to 1000.4 is crowded with 1000, 1001. A logarithmic axis keeps its usual limit too, of four decades between ticks for each decade that the data touches.
- When every axis that's weighed for a whole logarithmic chart is more than three quarters unused, the fewest overlaps come first, then the least unused, and then the usual weights. So 1000.4 to 1000.5 gets 1000, 1001. That doesn't apply to flat data, and included values and a group's members count as data.
- A whole logarithmic chart is a bad row if the lowest of min and its included values is above 0 and below 1. If min is 0 or less, it's refused.
- A chart with included values gets the axis that it would if min and max were stretched to take them in. Zero is never added unasked, so a bar chart has to include it.
- An included value is read as min is. One that can't be read makes a bad row, and so does zero or less on a logarithmic scale, even if the data would be refused. Tabs and line breaks separate the values as spaces do, but a no-break space doesn't.
- A group's axis is the one that a single chart would get with all of its members' data and included values, at the narrowest member's width. A member is only crowded if the labels are too close at its own width.
- Bad rows and refused charts aren't members of a group, though a refused chart's `data` line still names it. If the members differ in scale or in being whole, each is a bad row. An empty `whole` is the same as `no`.
- The old axis and its faults come from the chart's own scale, min, max and width, and both bars show its own data, whatever it asks for.
- An axis without short labels is written in scientific notation when that shortens its longest label by five characters or more.
- With `--short`, a new axis on either scale gets short labels if it has a tick of 10,000 or more, none of 1e15 or more, and none above 0 and below 0.001. Signs are ignored.
- On such an axis, a tick of 1,000 or more, ignoring its sign, takes the largest of `k`, `M`, `B` and `T` that it reaches. A smaller one is written in full, with no exponent. No fraction ends in a zero, so an axis may have 0.01, 500, 2.5k and 1M.
- If any tick would need more than three digits before its letter, counting both sides of the point, the axis only gets short labels if the longest has no more characters than the longest of its usual ones. Otherwise the whole axis keeps its usual labels. A tick below 1,000 has no letter, so the digits of 0.001 don't count.
- Each axis is weighed, and called crowded, by the labels that it would show. So `--short` may move the ticks too.
- An old axis isn't at fault for a misplaced label or an overhang of less than half a pixel. It only has floats, so its ticks and its bar's ends are taken to be at the shortest decimals that give theirs.
- A drawing is the same length whatever the chart's width, so its labels may take several lines where the real ones fit on one.
- A row with a wrong value, or with min above max, is named on standard error, in line order, and the other rows are still compared. Malformed CSV stops the run before any report. That includes an unclosed quoted cell, text after a closing quote, and a row with more or fewer cells than the header, such as a line of only spaces.
- Lines end in LF or CR LF. Any other CR at either end of a cell is dropped as a space. One in the middle of an unquoted cell is malformed CSV, and so is a file that has a CR and no LF.
- Column names, scales, `yes` and `no` may be in either case, but case matters in a group's name. Other columns are ignored, even if they share a name. A column that's used can only be there once.
- Control characters in a chart's or a group's name are shown as U+FFFD, in messages too. Groups are told apart by their names as written.
