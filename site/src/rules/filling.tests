import ./helpers { recipe_marking }
import ./layout { Layout }
import ./printout { Line }
import ./role { Role }

// A lot's line has an item, a name and a lot, and a wrap may go on with either of the first two.
data Print { item: Bool, name: Bool }

type Step =
  | lot(Print)
  | wrap(Print)
  | banner
  | note
  | total
  | blank
  | same_depot
  | new_depot
  | new_class
  | misfeed

fn printed(print: Print, number: Int) -> (Text, Text) {
  (if print.item { "I{number}" } else { "" }, if print.name { "N{number}" } else { "" })
}

// Prints the steps, and marks every line but the misfeeds. The first two columns are filled down.
fn read_steps(steps: [Step]) -> extraction.Extraction {
  var lines = List<Line>(), roles = List<Role?>(), depot = 0
  for number, step in [Step.new_depot].list() + steps {
    if step == :new_depot { depot += 1 }
    (kind, text): (Role?, Text) = match step {
      :lot(print) | :wrap(print) => {
        (item, name) = printed(print, number - 1)
        is_lot = step is :lot(_)
        (
          if is_lot { :detail } else { :wrap },
          item.pad_end(8) + name.pad_end(8) + if is_lot { "L" } else { "W" },
        )
      }
      :banner => (:header, "PAGE {number}")
      :note => (:note, "RECOUNT")
      :total => (:total, "TOTAL")
      :blank => (none, "")
      :same_depot | :new_depot => (:heading, "DEPOT: {depot}")
      :new_class => (:subheading, " CLASS: {number}")
      :misfeed => (none, "?? MISFEED ??".pad_start(50))
    }

    lines.push(Line(text))
    roles.push(kind)
  }

  var columns = Layout.with_edges([8, 16])
  for column in 0..2 { columns.set_kind(column, :fill_down) }

  extraction.extract(lines, recipe_marking(lines, roles, details: columns))
}

// Each row's item and name, with brackets around text that was filled.
fn table_of(steps: [Step]) -> List<Text> {
  found = read_steps(steps)
  first = found.fields.find_where(field => field.band == :detail) else return []
  found.rows.map(
    row => row.cells[first..first + 2]
      .map(cell => if cell.is_filled { "[{cell.text}]" } else { copy cell.text })
      .join("|")
  )
}

const both = Print { item: true, name: true }
const item_only = Print { item: true, name: false }
const name_only = Print { item: false, name: true }
const neither = Print { item: false, name: false }

test "a cell takes the whole of the one above, unless its row prints something further left" {
  expect table_of([:lot(both), :wrap(name_only), :lot(neither), :lot(name_only), :lot(neither)])
    == ["I0|N0 N1", "[I0]|[N0 N1]", "[I0]|N3", "[I0]|[N3]"]
  expect table_of([:lot(both), :lot(item_only), :lot(neither)]) == ["I0|N0", "I1|", "[I1]|[]"]
}

test "what a wrap prints counts as its row's" {
  expect table_of([:lot(both), :lot(neither), :wrap(item_only)]) == ["I0|N0", "I2|"]
  expect table_of([:lot(both), :lot(neither), :wrap(name_only)]) == ["I0|N0", "[I0]|N2"]
}

test "filling goes on past banners, repeated headings, notes and totals" {
  step = each(Step.banner, Step.same_depot, Step.note, Step.total, Step.blank)
  expect table_of([:lot(both), step, :lot(neither)]) == ["I0|N0", "[I0]|[N0]"]
}

test "filling stops at a new heading, a new subheading and an unrecognized line" {
  step = each(Step.new_depot, Step.new_class, Step.misfeed)
  expect table_of([:lot(both), step, :lot(neither), :lot(neither)]) == ["I0|N0", "|", "[]|[]"]
}

test "a report fills as a clerk would, going down it with the last item in mind" (
  steps: List<Step>,
) {
  // The tests above have the wraps, whose rows the model would have to work out.
  unwrapped = steps.filter(step => step is not :wrap(_))
  var expected = List<Text>(), listed = List<Int>(), in_mind: (Text, Text)? = none
  for number, step in unwrapped {
    if step is :new_depot | :new_class | :misfeed { in_mind = none }
    :lot(print) = step else continue
    (item, name) = printed(print, number)
    if not print.item and in_mind is none { listed.push(number + 1) }
    if print.item or in_mind is none {
      expected.push("{item}|{name}")
      in_mind = (item, name)
    } else if edit in_mind is some(last) {
      if print.name { last.1 = name }
      expected.push("[{last.0}]|" + if print.name { copy last.1 } else { "[{last.1}]" })
    }
  }

  expect table_of(unwrapped) == expected
  expect with_nothing_above(read_steps(unwrapped)) == listed
}
