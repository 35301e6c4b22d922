fn label(text: Str) -> Text? {
  line = Line(text)
  opening(line, shape.phrases_in(line))?.text
}

expect label("COST CENTER: 12 NORTH") == "COST CENTER:"
expect label("** WAREHOUSE 01 NORTH") == "** WAREHOUSE"
expect label("NORTH DEPOT") is none
expect label("12:30 SHIFT") is none

test "only the first label may lack a colon" {
  expect all_in(Line(" DEPOT 01  BAY 7  RUN BY: AL"))
    == [Label { start: 1, end: 6, text: "DEPOT" }, Label { start: 18, end: 25, text: "RUN BY:" }]
}
