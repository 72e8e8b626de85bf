// The panel that shows the transcript, and measures how many columns it has room for.
import browser
import unicode
import ./overview { Overview }
import ./system { SystemView }
import ../rules/wrap { narrowest_page }
import ../state/conversation
import ../state/paper

const widest_choice = 120

// The ruler in score.css is this many columns wide.
const ruler_columns = 100.0

live name_width =
  conversation.transcript.speakers.map(name => unicode.display_width(name)).max() else 1

pub view ScorePanel() {
  <section class="panel" aria-label="Transcript">
    <header>
      <h2>"Transcript"</h2>
      <WidthControl/>
    </header>
    <Overview/>
    <div
      id="score"
      class="score"
      tabindex="0"
      role="group"
      aria-label="Numbered lines"
      style.--name-width={@name_width}
      style.--columns={paper.columns}
    >
      <div class="room" on.mount={measure(element)}><div class="ruler"></div></div>
      for number, system in paper.systems key number row_height 60 { <SystemView system={system}/> }
      if paper.systems.is_empty() {
        <p class="empty">"Type a line such as “Dee: hello”, and it will be set out here."</p>
      }
    </div>
  </section>
}

// The ruler is watched too, since a font that loads or is enlarged changes a column's width.
fn measure(room: HTMLElement) {
  ruler = room.first_element_child else return
  observer = ResizeObserver(_ => {
    column = ruler.get_bounding_client_rect().width / ruler_columns
    if (room.get_bounding_client_rect().width / column).floor().to_int() is some(columns) {
      paper.report_room(columns)
    }
  })

  observer.observe(room)
  observer.observe(ruler)
}

view WidthControl() {
  <div class="width-control">
    <input
      type="range"
      aria-label="Page width"
      min={narrowest_page}
      max={widest_choice}
      value={Int(paper.columns)}
      on.input={paper.choose_columns(value)}
    />
    <span class="columns-shown">"{paper.columns} columns"</span>
    <button class="small ghost" aria-pressed={paper.is_fitted} on.click={paper.toggle_fit()}>
      "Fit"
    </button>
  </div>
}
