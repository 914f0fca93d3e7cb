import ./reading

fn grouped(rows: [Str], style: Style = :usual) -> Grouped {
  Grouped.of(reading.read("name,scale,min,max,width,whole,include,group\n{rows.join("\n")}"), style)
}

// Returns a line for each chart, with its name and its new labels.
fn axes_of(rows: [Str], style: Style = :usual) -> List<Text> {
  all = grouped(rows, style)
  List.filled_by(all.charts.size, i => {
    name = all.charts[i].name
    found = all.axis_of(i) else return "{name}: refused"
    "{name}: {found.labels.join(" ")}{if found.is_crowded { " crowded" } else { "" }}"
  })
}

test "members share an axis, in any order" {
  var rows: List<Str> = ["a,linear,10,40,800,,,G", "b,linear,35,97,160,no,,G"]
  if each(false, true) { rows.reverse() }
  rows.insert(each(0..3), "c,linear,20,20,,,0, G ")
  rows.insert(each(0..4), "d,linear,0,4,160,,,{each("g", "")}")
  expect axes_of(rows).sorted() == ["a: 0 50 100", "b: 0 50 100", "c: 0 50 100", "d: 0 2 4"]
}

test "a group's data is only flat if all of it is at one value" {
  expect axes_of(["a,linear,5,5,,,,G", "b,linear,5.00,5,,,,G"]) == ["a: 4 5 6", "b: 4 5 6"]
  expect axes_of(["a,linear,5,5,,yes,,G", "b,linear,6,6,,yes,,G"]) == ["a: 5 6", "b: 5 6"]
}

test "a member is crowded by its own width" {
  expect axes_of(["a,linear,0,20,17,,,G", "b,linear,0,20,16,,,G", "c,linear,0,20,15,,,G"])
    == ["a: 0 20", "b: 0 20 crowded", "c: 0 20 crowded"]
}

test "a member is crowded by the short labels that it shows" {
  expect axes_of(["a,linear,2e4,3e4,26,,,G", "b,linear,2e4,3e4,25,,,G"], :short)
    == ["a: 20k 30k", "b: 20k 30k crowded"]
}

test "bad rows and refused charts have no effect on a group" {
  expect axes_of(["a,log,0,900,1,yes,,G", "b,linear,0,4,160,,,G", "c,log,0.5,900,1,yes,,G"])
    == ["a: refused", "b: 0 2 4"]
}

test "members that differ are bad rows, in line order with the others" {
  odd = each("d,log,1,4,,,,G", "d,linear,1,4,,yes,,G")
  rows: List<Str> = [
    "a,linear,1,4,,,,G",
    "b,pie,1,4,,,,G",
    "c,log,0,4,,,,G",
    odd,
    "e,linear,1,4,,,,G",
  ]
  expect axes_of(rows) == ["c: refused"]
  expect grouped(rows).bad_rows.map(row => (row.line, row.mistake))
    == [(2, :mixed_group), (3, :bad_scale), (5, :mixed_group), (6, :mixed_group)]
}

test "names that are only shown alike are different groups" {
  expect grouped(["a,linear,1,4,,,,G\u{1}", "b,log,1,4,,,,G\u{2}"]).bad_rows.is_empty()
}
