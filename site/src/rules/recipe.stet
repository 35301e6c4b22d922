// A recipe is all that it takes to read another printing of the same report.
import json { Json }
import ./assembly { after_second_lines, is_after_second_line }
import ./classify { Verdict }
import ./guess
import ./headings { without_continued }
import ./layout { Layout }
import ./printout { Line }
import ./role { Example, Role }
import ./shape { Shape }

// A banner is seldom taller than this, so the columns' titles are looked for no further up.
const banner_height = 12

// The kinds of line that are cut into columns. A wrap shares those of the line it continues.
pub table Band | label: Str     | role: Role {
  heading      | "Headings"     | :heading
  subheading   | "Subheadings"  | :subheading
  detail       | "Details"      | :detail
  second_line  | "Second lines" | :second_line
}

pub fn Band.is_heading(self) -> Bool { self is :heading | :subheading }

// A heading's "(CONTINUED)" is no part of its columns.
pub fn Band.as_read(self, line: Line) -> Line {
  claim if self is :detail | :second_line {
    result == line
  } else {
    result == without_continued(line)
  }

  if @is_heading() { without_continued(line) } else { line }
}

// The band whose edges cut each line, if any does.
pub fn bands_of(verdicts: [Verdict]) -> List<Band?> {
  claim are_bands_of(result, verdicts)

  after_second = after_second_lines(verdicts)
  List.filled_by(verdicts.size, i => band_of(verdicts[i], after_second[i]))
}

pub spec fn are_bands_of(bands: [Band?], verdicts: [Verdict]) -> Bool {
  bands.size == verdicts.size and every i, verdict in verdicts {
    match bands[i] {
      some(:heading) => verdict is :known(:heading, _)
      some(:subheading) => verdict is :known(:subheading, _)
      some(:detail) => verdict is :known(:detail, _)
        or (verdict is :known(:wrap, _) and not is_after_second_line(verdicts, i))
      some(:second_line) => verdict is :known(:second_line, _)
        or (verdict is :known(:wrap, _) and is_after_second_line(verdicts, i))
      none => verdict is not :known(:heading | :subheading | :detail | :second_line | :wrap, _)
    }
  }
}

fn band_of(verdict: Verdict, is_after_second: Bool) -> Band? {
  match try verdict.role() {
    :heading => :heading
    :subheading => :subheading
    :detail => :detail
    :second_line => :second_line
    :wrap => if is_after_second { :second_line } else { :detail }
    :header | :total | :footer | :note => none
  }
}

// A band has no layout while its columns are left to be guessed.
pub data Recipe {
  name: Text = "",
  examples: List<Example> = [],
  layouts: Map<Band, Layout> = Map(),
}

pub Band is Json
pub Recipe is Json

// Marking a line again replaces its earlier mark.
pub fn Recipe.mark(edit self, text: Str, role: Role) {
  claim @examples.has(Example { role, text })
  claim every example in @examples { example.text != text or example.role == role }

  for edit example in @examples {
    if example.text == text { example.role = role }
  }

  if not @examples.has(Example { role, text }) { @examples.push(Example { role, text }) }
}

pub fn Recipe.has_marked(self, role: Role) -> Bool {
  @examples.any(example => example.role == role)
}

pub fn Recipe.unmark(edit self, text: Str) { @examples.retain(example => example.text != text) }

// The percentage of a report's printed lines that the recipe recognizes, rounded down.
pub fn Recipe.fit(self, lines: [Line]) -> Int {
  printed = classify.classify(lines, @examples).filter(verdict => verdict != :blank)
  if printed.is_empty() { return 0 }

  100 * printed.count(verdict => not verdict.is_unrecognized()) / printed.size
}

// One system's reports may differ only by a word of their banners. So a line counts once if it's
// recognized, and again if it has just the words of its header, footer or note.
pub fn Recipe.closeness(self, lines: [Line]) -> Int {
  var points = 0
  for i, verdict in classify.classify(lines, @examples) {
    :known(role, example) = verdict else continue
    is_word_for_word = role.is_boilerplate()
      and Shape(lines[i]).wording == Shape(Line(@examples[example].text)).wording
    points += if is_word_for_word { 2 } else { 1 }
  }

  points
}

// Fixes the guessed columns where they are, so that next month's table has the same ones.
pub fn Recipe.pinned(self, layouts: Layouts) -> Recipe {
  claim result.name == @name and result.examples == @examples
  claim every band in layouts.bands { result.layouts.get(band) == some(layouts.of(band)) }

  var pinned = self
  for band in layouts.bands { pinned.layouts[band] = layouts.of(band) }

  pinned
}

// Whatever next month's report holds, it has all of this month's columns, just as they were.
pub proof fn pinned_columns_last(recipe: Recipe, this_month: [Line], next_month: [Line]) {
  claim if classify.classify(this_month, recipe.examples) returns verdicts
      and Layouts(recipe, this_month, verdicts) returns now
      and recipe.pinned(now) returns saved
      and classify.classify(next_month, saved.examples) returns next_verdicts
      and Layouts(saved, next_month, next_verdicts) returns later {
    every band in now.bands { later.bands.has(band) and later.of(band) == now.of(band) }
  }
}

// The columns that are in use on one report. `bands` are those that it has any lines of, and those
// that are marked and have chosen columns, so that a month without subheadings keeps their column.
pub type Layouts { pub readonly bands: List<Band>, by_band: List<Layout> }
  claim @by_band.size == Band.all.size

pub fn Layouts.new(recipe: Recipe, lines: [Line], verdicts: [Verdict]) -> Layouts {
  claim every band in Band.all {
    result.bands.has(band)
      == ((any verdict in verdicts { verdict is :known(role, _) and role == band.role })
        or (recipe.layouts.has(band)
          and any example in recipe.examples { example.role == band.role }))
  }

  claim every band in Band.all {
    if recipe.layouts.get(band) is some(chosen) { result.of(band) == chosen }
  }

  Layouts {
    bands: Band.all.filter(
      band => verdicts.any(verdict => verdict.role() == band.role)
        or (recipe.layouts.has(band) and recipe.has_marked(band.role))
    ),
    by_band: Band.all.map(band => if recipe.layouts.get(band) is some(chosen) {
      copy chosen
    } else {
      guessed(band, recipe, lines, verdicts)
    }),
  }
}

pub fn Layouts.of(self, band: Band) -> read Layout { @by_band[Int(band)] }

fn guessed(band: Band, recipe: Recipe, lines: [Line], verdicts: [Verdict]) -> Layout {
  if not verdicts.any(verdict => verdict.role() == band.role) { return Layout() }

  bands = bands_of(verdicts)
  if band.is_heading() {
    return guess.heading_layout(
      lines_and_wraps(band, lines, verdicts, bands).0.map(without_continued)
    )
  }

  first = verdicts.find_where(verdict => verdict.role() == :detail) else 0
  var above = List<Line>()
  for i in max(first - banner_height, 0)..first {
    if bands[i] is none { above.push(lines[i]) }
  }

  details = lines_and_wraps(:detail, lines, verdicts, bands)
  if not recipe.has_marked(:second_line) { return guess.detail_layout(details.0, details.1, above) }

  (upper, lower) =
    guess.two_line_layouts(details, lines_and_wraps(:second_line, lines, verdicts, bands), above)
  if band == :detail { upper } else { lower }
}

fn lines_and_wraps(
  band: Band,
  lines: [Line],
  verdicts: [Verdict],
  bands: [Band?],
) -> (List<Line>, List<Line>) {
  var own = List<Line>(), wraps = List<Line>()
  for i, line in lines {
    if bands[i] != band { continue }
    if verdicts[i].role() == :wrap { wraps.push(line) } else { own.push(line) }
  }

  (own, wraps)
}
