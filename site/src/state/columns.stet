// Changes to the columns of the band that's on the ruler.
import ../rules/edges
import ../rules/layout { Kind, Layout }
import ../rules/recipe { Band }
import ./workspace

// An edge that's being dragged. The recipe only changes when it's let go, so a drag is one step to
// undo.
data Drag { band: Band, column: Int, from: Size, to: Size }

var drag: Drag? = none

// A band's columns as they're drawn, which includes a drag that's under way.
pub fn drawn(band: Band) -> Layout {
  var shown = copy workspace.extracted.layouts.of(band)
  if @drag is some(drag) and drag.band == band { shown.move_edge(drag.column, drag.to) }

  shown
}

pub fn grab_edge(band: Band, column: Int) {
  from = workspace.extracted.layouts.of(band).columns[column].start
  @drag = Drag { band, column, from, to: from }
}

pub fn drag_edge(characters: Int) {
  if edit @drag is some(held) {
    held.to = (held.from + characters).clamp(0, max(workspace.width, held.from))
  }
}

pub fn drop_edge() {
  held = @drag.take() else return
  place_edge(held.band, held.column, held.to)
}

live edges_on_ruler = workspace.band.map(band => workspace.extracted.layouts.of(band).edges())

// An Undo in the middle of a drag may take the edge away, or put another in its place.
task abandon_drag {
  restart on @edges_on_ruler

  @drag = none
}

pub fn move_edge(band: Band, from: Int, to: Int) {
  place_edge(band, workspace.extracted.layouts.of(band).column_at(from), to)
}

fn place_edge(band: Band, column: Int, position: Size) {
  change(
    band,
    it => it = edges.with_moved(workspace.lines, workspace.extracted, band, column, position),
  )
}

pub fn add_edge(band: Band, position: Int) { change(band, it => it.add_edge(position)) }

pub fn remove_edge(band: Band, column: Int) {
  change(band, it => it = edges.with_removed(workspace.lines, workspace.extracted, band, column))
}

pub fn rename(band: Band, column: Int, name: Str) { change(band, it => it.rename(column, name)) }

pub fn set_kind(band: Band, column: Int, kind: Kind) {
  change(band, it => it.set_kind(column, kind))
}

pub fn set_skips_zeros(band: Band, column: Int, skips_zeros: Bool) {
  change(band, it => it.set_skips_zeros(column, skips_zeros))
}

pub fn guess_again(band: Band) {
  workspace.change_draft(it => it.layouts.retain((other, _) => other != band))
}

fn change(band: Band, adjust: fn(edit Layout)) {
  var adjusted = copy workspace.extracted.layouts.of(band)
  adjust(edit adjusted)
  if adjusted == workspace.extracted.layouts.of(band) { return }
  workspace.change_draft(it => it.layouts[band] = copy adjusted)
}
