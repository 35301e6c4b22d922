fn joined(text: Str, piece: Str) -> Text {
  var whole = text.text()
  rejoin(edit whole, piece)
  whole
}

test joined {
  "HOT-", "DIPPED" => "HOT-DIPPED"
  "BOLT -", "ZINC" => "BOLT - ZINC"
  "12-", "34"      => "12- 34"
  "12", "34"       => "12 34"
  "", "ZINC"       => "ZINC"
  "BOLT", ""       => "BOLT"
}
