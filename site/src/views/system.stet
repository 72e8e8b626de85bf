// Draws one system. Each run is placed by its column, and each piece is given its width, so
// overlaps line up even where the font has to borrow a character from another.
import ./speaker { voice_class }
import ../rules/captions { Caption, captions_of }
import ../rules/pieces { Piece, PieceTag }
import ../rules/systems { Band, Row, System }
import ../rules/tally { TagPlace }
import ../rules/word_ends { cut_at_dashes }
import ../rules/wrap { Run }
import ../state/caret
import ../state/conversation
import ../state/findings
import ../state/paper
import ../state/reading

live flagged =
  Set.of(conversation.transcript.problems.map(problem => (problem.line, problem.start)))

// A row as it's drawn. It's made taller by `depth` tiers, for the captions that have stepped down.
data Staff { row: Row, captions: List<Caption>, depth: Int }

// A word that a dash joins to the next is underlined, captioned and double-clicked by itself.
fn staff_for(laid_out: Row) -> Staff {
  runs = laid_out.runs.map(run => Run { ..run, pieces: cut_at_dashes(run.pieces).pieces })
  row = Row { ..laid_out, runs }
  captions = captions_of(row, paper.columns)
  Staff { row, captions, depth: captions.map(caption => caption.tier).max() else 0 }
}

pub view SystemView(system: System) {
  live staves = system.rows.map(row => staff_for(row))

  <div class="system" class.braced={system.rows.size > 1}>
    for at, band in system.bands key at { <BandView band={band} staves={@staves}/> }
    for staff in @staves key staff.row.line { <StaffView staff={staff}/> }
  </div>
}

// A band narrows to a strip where it passes over someone who isn't in the overlap.
view BandView(band: Band, staves: [Staff]) {
  (top, bottom) = (band.lines[0], band.lines[band.lines.size - 1])

  <div
    class="band"
    style.--column={band.column}
    style.--width={band.width}
    style.--rows-above={staves.count(staff => staff.row.line < top)}
    style.--depth-above={staves.sum(staff => if staff.row.line < top { staff.depth } else { 0 })}
  >
    for staff in staves key staff.row.line {
      line = staff.row.line
      if top <= line <= bottom {
        <div class.passed={not band.lines.has(line)} style.--depth={staff.depth}></div>
      }
    }
  </div>
}

view StaffView(staff: Staff) {
  row = staff.row

  <div
    class="staff {voice_class(row.speaker)}"
    class.continued={row.is_continued}
    class.current={reading.line == row.line}
    style.--depth={staff.depth}
    data-line={row.line}
  >
    <button
      class="line-number"
      tabindex="-1"
      aria-label="Edit line {row.line}"
      on.click={caret.move_to_end(row.line)}
    >
      "{row.line}"
    </button>
    <span class="name">{row.speaker}</span>
    for at, run in row.runs key at { <RunView run={run} captions={staff.captions}/> }
  </div>
}

view RunView(run: Run, captions: [Caption]) {
  <span class="run" style.--column={run.spot.column}>
    for at, piece in run.pieces key at {
      <PieceView piece={piece} line={run.line} captions={captions}/>
    }
  </span>
}

view PieceView(piece: Piece, line: Int, captions: [Caption]) {
  <span
    class="piece {style_class(piece)}"
    class.flagged={piece.style is :broken or @flagged.has((line, piece.start))}
    class.tagged={not piece.tags.is_empty()}
    class.highlighted={piece.tags.any(it => findings.highlighted.has(place_of(it, line)))}
    class.followed={piece.tags.any(it => reading.example == place_of(it, line))}
    class.uncertain={piece.tags.any(it => it.tag.is_uncertain)}
    style.--width={piece.width}
    style.--advance={piece.advance()}
    on.dblclick={caret.select(line, piece.start, piece.start + piece.typed_size())}
  >
    {piece.spaced_text()}
    for at, caption in captions.filter(it => it.start == piece.start) key at {
      <CaptionView caption={caption}/>
    }
  </span>
}

fn place_of(tag: PieceTag, line: Int) -> TagPlace { TagPlace { line, start: tag.start } }

// The style sheet draws the text, so that it's left out when someone selects and copies the talk.
view CaptionView(caption: Caption) {
  <span
    class="caption"
    class.stemmed={caption.has_stem()}
    class.hangs-left={caption.hangs_left}
    style.--offset={caption.from - caption.word_from}
    style.--span={caption.to - caption.from}
    style.--tier={caption.tier}
    data-variants={caption.text}
  ></span>
}

fn style_class(piece: Piece) -> Literal {
  match piece.style {
    :speech | :silent | :broken => "speech"
    :note => "note"
    :pause(_) => "pause"
    :opening(_) => "bracket opening"
    :closing => "bracket"
  }
}
