import ./helpers { read_wrapped }
import ./layout { Layout }

fn bare_in_second_column(report: Str) -> List<Int> {
  (lines, found) = read_wrapped(report, Layout.with_edges([2]))
  bare_lines(lines, found, :detail, 1)
}

test bare_in_second_column {
  "A -\nB\nC +\nD CR\nE (\nF )\nG $" => [0, 3, 4, 5]
  "A - $\nB €-\nC -¥"                => [0, 1, 2]
  "A --\nB --"                       => [0, 1]
  "A\n  CR"                          => [1]
  "A +\nB $\nC"                      => []
  "A -\nB EA"                        => []
  "A -\nB 5"                         => []
  "A -\n  EA"                        => []
  "A C\nB RC"                        => []
}
