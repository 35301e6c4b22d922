// The ruler over the report, and the column edges that hang from it.
import icons { Icon }
import extra/panes/divider { Divider }
import ../rules/extraction { column_name }
import ../rules/recipe { Band }
import ../state/columns
import ../state/workspace

// This is --character in style.css.
const character_pixels = 8

fn in_characters(pixels: F64) -> Int { (pixels / F64(character_pixels)).round().to_int() else 0 }

pub view Ruler(band: Band) {
  var pointed_at: Int? = none
  live drawn = columns.drawn(band)

  <div class="ruler role-{band.name}">
    <label class="corner">
      "Columns of"
      <select value={band} on.change={workspace.choose_band(value)}>
        for choice in workspace.extracted.layouts.bands {
          <option value={choice.name}>{choice.label}</option>
        }
      </select>
    </label>
    <div class="scale">
      for i, column in @drawn.columns key i {
        name = if column.kind == :left_out { "Left out" } else { column_name(band, @drawn, i) }
        <div
          class="column"
          class.left-out={column.kind == :left_out}
          style.--at={column.start}
          style.--span={@drawn.end_of(i, workspace.width) - column.start}
        >
          <span>{name}</span>
          if i > 0 {
            <button
              class="plain"
              aria-label="Remove edge {i}"
              data-tip="Join to the column on the left"
              on.click={columns.remove_edge(band, i)}
            >
              <Icon name={icons.x}/>
            </button>
          }
        </div>
      }

      // From the keyboard, an edge is added by Split, in the list of columns.
      <div
        class="ticks"
        role="presentation"
        on.mousemove={@pointed_at = in_characters(event.x)}
        on.mouseleave={@pointed_at = none}
        on.click={columns.add_edge(band, in_characters(event.x))}
      >
        if @pointed_at is some(position) {
          <span class="new-edge" style.--at={position}>"Add an edge"</span>
        }
      </div>
    </div>
  </div>
}

pub view Edges(band: Band) {
  live drawn = columns.drawn(band)

  for i, column in @drawn.columns key i {
    if i == 0 { continue }
    <Divider
      class="edge role-{band.name}"
      style.--at={column.start}
      label="Edge {i}"
      size={column.start}
      least={@drawn.columns[i - 1].start + 1}
      most={@drawn.end_of(i, workspace.width + 1) - 1}
      step={character_pixels}
      on.grab={columns.grab_edge(band, i)}
      on.move={columns.drag_edge(in_characters(F64(value)))}
      on.release={columns.drop_edge()}
    />
  }
}
