// The C side of legacy.stet.
// files: legacy
// cc: -Ilegacy -ffp-contract=off legacy/axis.c -lm
#include "axis.h"
#include "stet.h"

static FloatTickList list_of(const axis_tick *ticks, int count) {
  FloatTickList list = {0};
  for (int i = 0; i < count; i++) {
    FloatTick tick = {.value = ticks[i].value, .label = stet_string(ticks[i].label)};
    stet_push(&list, tick);
  }
  return list;
}

static IntList legacy_label_widths(TextList labels) {
  IntList widths = {0};
  for (size_t i = 0; i < labels.size; i++) {
    stet_push(&widths, (int64_t)axis_label_width(labels.data[i].data, labels.data[i].size));
  }
  return widths;
}

static FloatTickList legacy_linear(double min, double max, int64_t width) {
  axis_tick ticks[AXIS_MAX_TICKS];
  return list_of(ticks, axis_linear_ticks(min, max, (int)width, ticks));
}

static FloatTickList legacy_logarithmic(double min, double max, int64_t width) {
  axis_tick ticks[AXIS_MAX_TICKS];
  return list_of(ticks, axis_log_ticks(min, max, (int)width, ticks));
}
