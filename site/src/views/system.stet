// Draws one system. Each run is placed by its column, and each piece is given its width, so
// overlaps line up even where the font has to borrow a character from another.
import ./speaker { voice_class }
import ../rules/pieces { Piece }
import ../rules/systems { Band, Row, System }
import ../rules/wrap { Run }
import ../state/caret
import ../state/conversation
import ../state/findings
import ../state/reading

live flagged =
  Set.of(conversation.transcript.problems.map(problem => (problem.line, problem.start)))

pub view SystemView(system: System) {
  <div class="system" class.braced={system.rows.size > 1}>
    for at, band in system.bands key at { <BandView band={band} rows={system.rows}/> }
    for row in system.rows key row.line { <RowView row={row}/> }
  </div>
}

// A band narrows to a strip where it passes over someone who isn't in the overlap.
view BandView(band: Band, rows: [Row]) {
  (top, bottom) = (band.lines[0], band.lines[band.lines.size - 1])

  <div
    class="band"
    style.--column={band.column}
    style.--width={band.width}
    style.--rows-above={rows.count(row => row.line < top)}
  >
    for row in rows key row.line {
      if top <= row.line <= bottom { <div class.passed={not band.lines.has(row.line)}></div> }
    }
  </div>
}

view RowView(row: Row) {
  <div
    class="staff {voice_class(row.speaker)}"
    class.continued={row.is_continued}
    class.current={reading.line == row.line}
    data-line={row.line}
  >
    <button
      class="line-number"
      tabindex="-1"
      aria-label="Edit line {row.line}"
      on.click={caret.move_to_end(row.line)}
    >
      "{row.line}"
    </button>
    <span class="name">{row.speaker}</span>
    for at, run in row.runs key at { <RunView run={run}/> }
  </div>
}

view RunView(run: Run) {
  <span class="run" style.--column={run.spot.column}>
    for at, piece in run.pieces key at { <PieceView piece={piece} line={run.line}/> }
  </span>
}

view PieceView(piece: Piece, line: Int) {
  <span
    class="piece {style_class(piece)}"
    class.flagged={@flagged.has((line, piece.start))}
    class.tagged={not piece.labels.is_empty()}
    class.highlighted={piece.labels.any(label => findings.highlighted.has((line, label.start)))}
    class.followed={piece.labels.any(label => reading.example == some((line, label.start)))}
    class.uncertain={piece.labels.any(label => label.tag.is_uncertain)}
    style.--width={piece.width}
    style.--advance={piece.advance()}
    on.dblclick={caret.jump_to(line, piece.start, piece.start + piece.typed_size())}
  >
    {piece.spaced_text()}
    if variants(piece) is some(text) { <span class="caption" data-variants={text}></span> }
  </span>
}

fn style_class(piece: Piece) -> Literal {
  match piece.style {
    :speech | :silent | :broken => "speech"
    :note => "note"
    :pause(_) => "pause"
    :opening(_) => "bracket opening"
    :closing => "bracket"
  }
}

fn variants(piece: Piece) -> Text? {
  if piece.labels.is_empty() { return none }
  piece.labels
    .map(label => "{label.tag.variant}{if label.tag.is_uncertain { "?" } else { "" }}")
    .join(" ")
}
