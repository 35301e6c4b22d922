// The name and the kind of each column, and whether its zeros are skipped.
import icons { Icon }
import ../rules/extraction { column_name }
import ../rules/layout { Kind }
import ../rules/recipe { Band }
import ../rules/skipping
import ../state/columns
import ../state/workspace

pub view ColumnList() {
  bands = workspace.extracted.layouts.bands.reversed().sorted_by(band => band != :detail)

  for band in bands { <BandColumns band={band}/> }
  if workspace.band is none {
    <p class="muted">"Mark a detail, and its columns will be found for you."</p>
  }
}

view BandColumns(band: Band) {
  live current = copy workspace.extracted.layouts.of(band)

  <section aria-label="Columns of {band.label}" on.focusin={workspace.choose_band(band)}>
    <header>
      <h3 class="tag role-{band.name}">{band.label}</h3>
      <button
        class="link"
        aria-label="Guess again for {band.label}"
        on.click={columns.guess_again(band)}
      >
        "Guess again"
      </button>
    </header>
    for i, column in @current.columns key i {
      which = "{band.role.noun()} column {i + 1}"
      span = @current.end_of(i, workspace.width) - column.start
      <div class="column">
        <input
          aria-label="Name of {which}"
          placeholder={column_name(band, @current, i)}
          value={column.name}
          on.change={columns.rename(band, i, value)}
        />
        <select
          aria-label="Kind of {which}"
          value={column.kind}
          on.change={columns.set_kind(band, i, value)}
        >
          for kind in Kind.all {
            if kind == :fill_down and band != :detail { continue }
            <option value={kind.name}>{kind.label}</option>
          }
        </select>
        <button
          class="ghost icon small"
          aria-label="Split {which}"
          data-tip="Split in two"
          disabled={span < 2}
          on.click={columns.add_edge(band, column.start + span / 2)}
        >
          <Icon name={icons.columns_2}/>
        </button>
        if skipping.is_offered(band, column.kind) {
          <label>
            <input
              type="checkbox"
              aria-label="Skip zeros in {which}"
              checked={column.skips_zeros}
              on.change={columns.set_skips_zeros(band, i, checked)}
            />
            "Skip zeros"
          </label>
        }
      </div>
    }
  </section>
}
