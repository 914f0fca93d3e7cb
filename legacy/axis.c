/* This is the module that drew the saved charts. Don't mend how it chooses ticks: the report
 * compares against what people see today, faults included. */
#include "axis.h"

#include <math.h>
#include <stdio.h>
#include <string.h>

#define PIXELS_PER_TICK 80
#define LABEL_GAP 8
#define MAX_DECIMALS 6

static int glyph_width(char glyph) {
  switch (glyph) {
    case '.': return 3;
    case '-': return 4;
    case '1': return 5;
    case '+': return 7;
    default: return 6;
  }
}

size_t axis_label_width(const char *label, size_t length) {
  size_t width = 0;
  for (size_t i = 0; i < length; i++) width += glyph_width(label[i]);
  return width;
}

static int labels_fit(const axis_tick *ticks, int count, int width) {
  if (count < 2) return 1;
  for (int i = 0; i < count; i++) {
    size_t needed = axis_label_width(ticks[i].label, strlen(ticks[i].label)) + LABEL_GAP;
    if (needed > (size_t)(width / (count - 1))) return 0;
  }
  return 1;
}

/* Rounds to 1, 2 or 5 times a power of ten. */
static double nice_number(double x) {
  double power = pow(10, floor(log10(x)));
  double fraction = x / power;
  return power * (fraction < 1.5 ? 1 : fraction < 3 ? 2 : fraction < 7 ? 5 : 10);
}

static int fill_linear(double min, double max, double step, axis_tick *ticks) {
  double first = floor(min / step) * step;
  double last = ceil(max / step) * step;
  if (!isfinite(first) || !isfinite(last)) return 0;

  int decimals = (int)fmin(fmax(-floor(log10(step)), 0), MAX_DECIMALS);
  int count = 0;
  for (double value = first; value <= last && count < AXIS_MAX_TICKS; value += step) {
    axis_tick *tick = &ticks[count++];
    tick->value = value;
    if (fabs(value) >= 1e6) {
      snprintf(tick->label, sizeof tick->label, "%g", value);
    } else {
      snprintf(tick->label, sizeof tick->label, "%.*f", decimals, value);
    }
  }
  return count;
}

int axis_linear_ticks(double min, double max, int width, axis_tick ticks[AXIS_MAX_TICKS]) {
  if (min == max) {
    min -= 1;
    max += 1;
  }

  int intervals = width / PIXELS_PER_TICK;
  if (intervals < 2) intervals = 2;
  if (intervals > 10) intervals = 10;

  double step = nice_number((max - min) / intervals);
  int count = fill_linear(min, max, step, ticks);
  for (int retry = 0; retry < 3 && !labels_fit(ticks, count, width); retry++) {
    step = nice_number(step * 2);
    count = fill_linear(min, max, step, ticks);
  }
  return count;
}

int axis_log_ticks(double min, double max, int width, axis_tick ticks[AXIS_MAX_TICKS]) {
  if (min <= 0) min = max / 1000; /* Zero has no logarithm, so show the top three decades. */
  if (!(min > 0) || !isfinite(min) || !(max >= min) || !isfinite(max)) return 0;

  int first = (int)floor(log10(min));
  int last = (int)ceil(log10(max));
  if (last == first) last++;

  /* Skip more and more decades until the labels fit. */
  for (int stride = 1 + (last - first) / AXIS_MAX_TICKS;; stride++) {
    int count = 0;
    for (int decade = first; decade <= last; decade += stride) {
      axis_tick *tick = &ticks[count++];
      tick->value = pow(10, decade);
      snprintf(tick->label, sizeof tick->label, "%g", tick->value);
    }
    if (count <= 2 || labels_fit(ticks, count, width)) return count;
  }
}
