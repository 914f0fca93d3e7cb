// The older C module in legacy/. src/legacy.c answers these ports, in a sandbox.

// The length of an axis in pixels. The C module takes it as an int.
pub type Width = Int where 1 <= it <= 2_147_483_647

pub data FloatTick { value: F64, label: Text }

// The part that's kept.
pub port Font {
  label_widths(labels: [Text]) readonly -> List<Size>
    guarded claim result.size == labels.size
}

// The part that's replaced, which is only called to show what a chart looks like today.
pub port FloatTicks {
  linear(min: F64, max: F64, width: Width) readonly -> List<FloatTick>
  logarithmic(min: F64, max: F64, width: Width) readonly -> List<FloatTick>
}
