/* The charting library's axis module: label widths, and tick marks for a range of data. */
#ifndef AXIS_H
#define AXIS_H

#include <stddef.h>

#define AXIS_MAX_TICKS 32

typedef struct {
  double value;
  char label[32];
} axis_tick;

/* Returns how many pixels wide a label is in the axis font. */
size_t axis_label_width(const char *label, size_t length);

/* These fill in the ticks of an axis that is `width` pixels long, and return how many there are.
 * The chart's scale runs from the first tick to the last. */
int axis_linear_ticks(double min, double max, int width, axis_tick ticks[AXIS_MAX_TICKS]);
int axis_log_ticks(double min, double max, int width, axis_tick ticks[AXIS_MAX_TICKS]);

#endif
