import json

test "a line is cut at the edges, and the last column takes the rest" {
  layout = Layout.with_edges([12, 5])
  expect layout.cells(Line("A-1  BOLTS    12 OR SO")) == ["A-1", "BOLTS", "12 OR SO"]
  expect layout.cells(Line("A-2")) == ["A-2", "", ""]
  expect [4, 5, 11, 12].map(position => layout.column_at(position)) == [0, 1, 1, 2]
}

expect Layout.with_edges([0, 5, 5, -1]).edges() == [5]

test "an edge stops beside its neighbors" {
  var layout = Layout.with_edges([5, 10, 15])
  layout.move_edge(2, 99)
  expect layout.edges() == [5, 14, 15]
  layout.move_edge(2, 0)
  expect layout.edges() == [5, 6, 15]
  layout.move_edge(0, 3)
  expect layout.columns[0].start == 0
}

test "joining a column to one that's left out doesn't lose its text" {
  var layout = Layout.with_edges([5])
  layout.set_kind(0, :left_out)
  layout.rename(1, "Item")
  layout.remove_edge(1)
  expect layout.columns == [Column { start: 0, name: "Item" }]
}

test "a saved layout whose edges cross is refused" {
  expect json.try_decode<Layout>(`{"columns":[{"start":0},{"start":4}]}`) == Layout.with_edges([4])
  expect json.try_decode<Layout>(`{"columns":[{"start":0},{"start":9},{"start":4}]}`) is none
  expect json.try_decode<Layout>(`{"columns":[]}`) is none
}
