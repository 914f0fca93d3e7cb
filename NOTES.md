# Notes

## Open questions
- **How are charts saved?** SPEC.md doesn't say. They're taken to be rows of a CSV file, each with a name, a scale, the smallest and largest data values, and the axis's length in pixels.
- **Should a bar chart's axis start at zero?** A saved range doesn't say what kind of chart it's for, so zero is never added. Save 0 as the minimum to get it.

## Rules that must always hold
1. My data never runs off the scale: the axis includes the smallest and the largest value.
2. No two ticks have the same label.
3. The ticks of a linear axis are exactly evenly spaced, in decimal.
4. A logarithmic axis is refused when my data includes zero or a negative value, and nothing else is refused.
5. A label says exactly where its tick is, and is never a negative zero.
6. A chart is only reported as the same if it would look the same.
