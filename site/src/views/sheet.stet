// The report as it was printed, with each line's role in the margin.
import ../rules/classify { Verdict }
import ../rules/printout { Line }
import ../rules/cuts
import ../rules/recipe { Band }
import ../state/columns
import ../state/workspace
import ./ruler { Edges, Ruler }

pub view Sheet() {
  <div id="sheet" class="sheet">
    <div class="paper" style.--characters={workspace.width}>
      if workspace.band is some(band) {
        <Ruler band={band}/>
        <Edges band={band} key={band}/>
      }
      <div
        class="lines"
        role="listbox"
        aria-label="Report lines"
        aria-activedescendant="line-{workspace.selected else 0}"
        tabindex="0"
        on.keydown.up.prevent={workspace.move_selection(-1)}
        on.keydown.down.prevent={workspace.move_selection(1)}
      >
        for i, line in workspace.lines key i row_height 20 {
          <PrintedLine
            index={i}
            line={line}
            verdict={workspace.extracted.verdicts[i]}
            band={workspace.extracted.bands[i]}
          />
        }
      </div>
    </div>
  </div>
}

view PrintedLine(index: Int, line: Line, verdict: Verdict, band: Band?) {
  live is_example = workspace.draft.examples.any(example => example.text == line.text)
  live detail = workspace.extracted.assembly.owners[index]

  // The paper's green bars follow the rows, so a record has one color on both sides of a banner.
  live is_barred = @detail is some(first) and workspace.extracted.rows_above(first) % 2 == 0

  <div
    id="line-{index}"
    class="line role-{verdict.role()?.name else "none"}"
    class.unrecognized={verdict.is_unrecognized()}
    class.barred={@is_barred}
    class.chosen={@detail is not none and @detail == workspace.selected_detail}
    role="option"
    aria-selected={workspace.selected == index}
    on.click={workspace.select(index)}
  >
    <span class="margin">
      <span class="line-number">"{index + 1}"</span>
      if verdict != :blank {
        <span class="tag" class.example={@is_example}>
          {verdict.role()?.label else "Unrecognized"}
        </span>
      }
      if verdict.role() == :total and workspace.total_agrees(index) is some(agrees) {
        if agrees {
          <span class="tick success">"✓"</span>
        } else {
          <span class="tick danger">"✗"</span>
        }
      }
    </span>
    <span class="print">
      if band is some(own) { <Pieces line={line} band={own}/> } else { {line.text} }
    </span>
  </div>
}

view Pieces(line: Line, band: Band) {
  live drawn = columns.drawn(band)

  for i, piece in @drawn.cut(line.chars) key i {
    <span
      class.after-edge={i > 0 and band == workspace.band and not piece.is_empty()}
      class.left-out={@drawn.columns[i].kind == :left_out}
    >
      {printout.text_of(piece)}
    </span>
  }
  for cut in cuts.in_line(band.as_read(line), @drawn.edges()) key cut.edge {
    <span class="cut through-{cut.through.name}" style.--at={cut.edge}></span>
  }
}
