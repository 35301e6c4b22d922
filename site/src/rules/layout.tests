import json

test "a line is cut at the edges, and the last column takes the rest" {
  layout = Layout.with_edges([12, 5])
  expect layout.cells(Line("A-1  BOLTS    12 OR SO")) == ["A-1", "BOLTS", "12 OR SO"]
  expect layout.cells(Line("A-2")) == ["A-2", "", ""]
  expect [4, 5, 11, 12].map(position => layout.column_at(position)) == [0, 1, 1, 2]
}

expect Layout.with_edges([0, 5, 5, -1]).edges() == [5]

test "an edge stops beside its neighbors" {
  var layout = Layout.with_edges([5, 10, 15])
  layout.move_edge(2, 99)
  expect layout.edges() == [5, 14, 15]
  layout.move_edge(2, 0)
  expect layout.edges() == [5, 6, 15]
  layout.move_edge(0, 3)
  expect layout.columns[0].start == 0
}

test "joining a column to one that's left out doesn't lose its text" {
  var layout = Layout.with_edges([5])
  layout.set_kind(0, :left_out)
  layout.rename(1, "Item")
  layout.remove_edge(1)
  expect layout.columns == [Column { start: 0, name: "Item" }]
}

test "a saved layout whose edges cross is refused" {
  expect json.try_decode<Layout>(`{"columns":[{"start":0},{"start":4}]}`) == Layout.with_edges([4])
  expect json.try_decode<Layout>(`{"columns":[{"start":0},{"start":9},{"start":4}]}`) is none
  expect json.try_decode<Layout>(`{"columns":[]}`) is none
}

// Three columns of numbers, each of which skips zeros.
fn all_ticked() -> Layout {
  var layout = Layout.with_edges([5, 10])
  for column in 0..3 {
    layout.set_kind(column, :number)
    layout.set_skips_zeros(column, true)
  }

  layout
}

fn ticks(layout: Layout) -> List<Bool> { layout.columns.map(column => column.skips_zeros) }

test "a tick stays when its column is renamed, moved or left as it is" {
  var layout = all_ticked()
  layout.rename(1, "Stock")
  layout.move_edge(1, 3)
  layout.move_edge(2, 12)
  layout.set_kind(1, :number)
  layout.add_edge(3)
  layout.remove_edge(0)
  expect ticks(layout) == [true, true, true]
}

test "a column that's given another kind loses its tick, and doesn't get it back" {
  var layout = all_ticked()
  layout.set_kind(1, each(Kind.text, Kind.fill_down, Kind.left_out))
  expect ticks(layout) == [true, false, true]
  layout.set_kind(1, :number)
  expect ticks(layout) == [true, false, true]
}

test "neither half of a split column has its tick" {
  (position, expected) = each(
    (1, [false, false, true, true]),
    (7, [true, false, false, true]),
    (40, [true, true, false, false]),
  )
  var layout = all_ticked()
  layout.add_edge(position)
  expect ticks(layout) == expected
}

test "a joined column has the tick of neither side" {
  var layout = all_ticked()
  layout.set_kind(each(0, 1), each(Kind.all))
  layout.remove_edge(1)
  expect ticks(layout) == [false, true]
}

test "ticks are saved, and a layout that was saved before there were any has none" {
  expect json.decode<Layout>(json.encode(all_ticked())) == all_ticked()
  expect ticks(json.decode<Layout>(`{"columns":[{"start":0,"name":"","kind":"number"}]}`))
    == [false]
}

test "a kept column is told from one that an earlier version left out, though both are saved alike" {
  layout = json.decode<Layout>(
    `{"columns":[{"start":0,"left_out_by":"unknown"},{"start":4,"kind":"left_out"}]}`
  )
  expect layout.columns.map(column => column.standing()) == [:kept, :left_out_in_earlier_version]
  for column in layout.columns { expect json.encode(column.left_out_by) == `"unknown"` }
}
