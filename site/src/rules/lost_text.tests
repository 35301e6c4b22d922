import json
import ./helpers { read_with, recipe_marking, saved_from, saved_on }
import ./recipe { Recipe }
import ./role { Role }

// What a heading says besides its labels and its page number.
table Name | text: Str {
  short    | "01 MAIN"
  numbered | "02 RIVER ROAD"
  long     | "1204 OLD FERRY ROAD AND YARD"
  longest  | "7 NORTH QUAY, SHEDS A TO F AND THE DOCK"
}

type LabelStyle = colon | word | starred
type Tail = nothing | page | later_page | manager
type Shift = Int where -4 <= it <= 4

// The tail keeps its place on the line, unless the name pushes it on.
fn heading(label: LabelStyle, name: Name, tail: Tail, shift: Shift = 0) -> Text {
  start = match label {
    :colon => "WAREHOUSE:"
    :word => "WAREHOUSE"
    :starred => "** COST CENTER:"
  }

  end = match tail {
    :nothing => ""
    :page | :later_page => "PAGE 2"
    :manager => "MANAGER: AL"
  }

  " ".repeat(4 + shift) + "{start} {name.text} ".pad_end(40) + end
}

fn squeezed(text: Str) -> Text { text.replace(" ", "") }

test "a heading's text reaches the table or is listed, wherever next month prints it" (
  label: LabelStyle,
  name: Name,
  tail: Tail,
  shift: Shift,
  is_continued: Bool,
) {
  detail = "A-100    HEX BOLT                 6      9.00"

  // A page number may be printed only on the later headings, which she doesn't mark.
  january = [
    heading(label, :short, if tail == :later_page { :nothing } else { tail }),
    detail,
    heading(label, :short, tail),
  ].map(text => Line(text))
  saved = saved_on(january, recipe_marking(january, [:heading, :detail, none]))
  printed = heading(label, name, tail, shift: shift)
    + if is_continued { "  (CONTINUED)" } else { "" }
  (found, listed) = read_with(saved, [printed, detail])
  in_table = squeezed(found.rows[0].cells.map(cell => cell.text).join(""))
  is_whole =
    in_table.contains(squeezed(name.text)) and (tail != :manager or in_table.contains("ALA-100"))
  expect is_whole or listed.has(0)
  if shift == 0 and name is :short | :numbered { expect listed.is_empty() }
}

pub const bolt = "A-100    HEX BOLT              10      25.00"

// The recipe as a version that didn't record who left a column out would have saved it.
pub fn as_earlier(saved: Recipe) -> Recipe {
  json.decode<Recipe>(json.encode(saved).replace("left_out_by", "not_yet_recorded"))
}

pub fn is_listed(saved: Recipe, text: Text) -> Bool { read_with(saved, [text, bolt]).1.has(0) }

test "a column that she left out is no problem, and one that the guess did still is" (
  is_earlier: Bool,
) {
  var saved = saved_from([(:heading, "   DEPOT: 01 MAIN    MANAGER: AL"), (:detail, bolt)])
  saved.layouts[:heading].set_kind(3, :left_out)
  if is_earlier { saved = as_earlier(saved) }
  expect (saved.layouts[:heading].columns[0].standing() == :left_out_in_earlier_version)
    == is_earlier
  expect not is_listed(saved, "   DEPOT: 02 EAST    MANAGER: JO SMITH")
  expect is_listed(saved, "DEPOT: 02 EAST       MANAGER: JO")

  // Marking such a heading isn't a choice to lose its text.
  saved.mark("DEPOT: 02 EAST       MANAGER: JO", :heading)
  expect is_listed(saved, "DEPOT: 02 EAST       MANAGER: JO")
}

test "a column that she left out is no problem, even if it's blank in the marked heading" {
  var saved = saved_from([(:heading, "DEPOT: 01 MAIN"), (:detail, bolt)])
  saved.layouts[:heading].add_edge(20)
  saved.layouts[:heading].set_kind(2, :left_out)
  expect not is_listed(saved, "DEPOT: 02 EAST      CLOSED")
}

test "a column that she left out stays her choice when it's joined to a label's" {
  var saved = saved_from([(:heading, "DEPOT: 01 MAIN    BY: AL    PAGE 1"), (:detail, bolt)])
  saved.layouts[:heading].set_kind(3, :left_out)
  saved.layouts[:heading].remove_edge(each(3, 4))
  expect not is_listed(saved, "DEPOT: 02 EAST    BY: JO    PAGE 2")
}

test "a first word that's left out as a label is listed once it changes" {
  var saved = saved_from([(:heading, "AISLE 1 NORTH"), (:detail, bolt)])
  saved.mark("ANNEX 1 NORTH", :heading)
  expect is_listed(saved, "ANNEX 1 NORTH") and not is_listed(saved, "AISLE 2 SOUTH")
}

test "a name may run up to a label or a page number, and a label may be new" {
  saved = saved_from([(:heading, "DEPOT: 01 MAIN    MANAGER: AL   PAGE 1"), (:detail, bolt)])
  expect not is_listed(
    saved,
    each(
      "DEPOT: 02 RIVERS  MANAGER: JOAN PAGE 2",
      "DEPOT: 2 OLD QUAY MANAGER: JO   PAGE 2",
      "DEPOT: 02 EAST    DEPUTY:  JO   PAGE 2",
    ),
  )
}

test "a heading isn't lost to the heading on the next line, though an empty group is no problem" {
  role = each(Role.heading, Role.subheading)
  (first, second) = each(
    ("WAREHOUSE: 01 MAIN", "MANAGER:   AL"),
    ("WAREHOUSE 01 MAIN", "MANAGER: AL"),
    ("WAREHOUSE: 01 MAIN", "12 HIGH STREET"),
  )
  saved = saved_from([(role, first), (role, second), (:detail, bolt)])
  expect read_with(saved, [first, second, bolt]).1 == [0]
  expect read_with(saved, [first, first.replace("01", "02"), bolt, second, bolt]).1.is_empty()
}

test "an empty group is no problem, though it has a later label that the next one lacks" {
  saved = saved_from([(:heading, "NORTH     MANAGER: AL"), (:heading, "SOUTH"), (:detail, bolt)])
  expect read_with(saved, ["NORTH     MANAGER: AL", "SOUTH", bolt]).1.is_empty()
}
