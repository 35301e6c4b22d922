fn records(effects: [Effect]) -> List<List<Int>> { gather(owners(effects)).values() }

expect records([]).is_empty()

test "a record that a banner interrupts is one record" {
  expect records([:starts, :continues, :interrupts, :interrupts, :continues, :starts])
    == [[0, 1, 4], [5]]
}

test "a wrapped line with no open record joins none" {
  expect records([:continues, :starts, :ends, :continues]) == [[1]]
}
