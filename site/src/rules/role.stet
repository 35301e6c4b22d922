// The kinds of line that a report has.
import json { Json }

pub table Role | label: Str    | meaning: Str {
  header       | "Page header" | "Part of the banner at the top of a page. It stays out of the table."
  heading      | "Heading"     | "Names a group, such as a warehouse. It's carried down to each row below."
  subheading   | "Subheading"  | "Names a group within a heading. It's carried down too."
  detail       | "Detail"      | "The first line of a record. It starts a row."
  wrap         | "Wrap"        | "The rest of the detail or second line above. It's joined to that row."
  total        | "Total"       | "A printed total. It's checked against the rows above."
  footer       | "Footer"      | "The foot of a page or of the report. It stays out of the table."
  note         | "Note"        | "A remark that isn't data. It stays out of the table."
  second_line  | "Second line" | "More fields of the detail above. They get their own columns in that row."
}

pub Role is Json

// What it's called in a sentence.
pub fn Role.noun(self) -> Text { @name.replace("_", " ") }

// Whether its text goes into the table.
pub fn Role.is_data(self) -> Bool { not @is_boilerplate() and self != :total }

// Whether it's printed around the data, and is known by its words. Such a line is never in the
// table.
pub fn Role.is_boilerplate(self) -> Bool { self is :header | :footer | :note }

pub fn Role.is_heading(self) -> Bool { self is :heading | :subheading }

// A line that someone has marked.
pub data Example { role: Role, text: Text }
pub Example is Json
