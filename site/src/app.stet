import extra/panes { Pane, Panes }
import widgets/toasts
import widgets/tooltips
import ./state/library
import ./views/counts { CountsPanel }
import ./views/editor { EditorPanel }
import ./views/examples { ExamplesPanel }
import ./views/export_menu { ExportMenu }
import ./views/score { ScorePanel }
import ./views/shelf { Shelf }

const halves = [
  Pane { label: "Conversation and transcript", least: 220 },
  Pane { label: "Counts and examples", size: 250, least: 140, collapses: true },
]

const writing_panes = [
  Pane { label: "Conversation", size: 460, least: 260, collapses: true },
  Pane { label: "Transcript", least: 360 },
]

const counting_panes = [
  Pane { label: "Counts", size: 460, least: 260 },
  Pane { label: "Examples", least: 360 },
]

view Page() {
  <div class="app">
    <header class="top-bar">
      <h1>"Crosstalk"</h1>
      if not library.is_loading {
        <Shelf/>
        <ExportMenu/>
      }
    </header>
    <main>
      if not library.is_loading { <Desk/> }
    </main>
    <toasts.ToastList/>
    <tooltips.Tooltips/>
  </div>
}

view Desk() {
  <Panes panes={halves} is_stacked={true}>
    view pane(half) {
      if half == 0 { <Writing/> } else { <Counting/> }
    }
  </Panes>
}

view Writing() {
  <Panes panes={writing_panes}>
    view pane(side) {
      if side == 0 {
        <EditorPanel key={library.open_id}/>
      } else {
        <ScorePanel key={library.open_id}/>
      }
    }
  </Panes>
}

view Counting() {
  <Panes panes={counting_panes}>
    view pane(side) {
      if side == 0 { <CountsPanel/> } else { <ExamplesPanel/> }
    }
  </Panes>
}
