import extra/panes { Pane, Panes }
import widgets/toasts
import widgets/tooltips
import ./views/editor { EditorPanel }
import ./views/score { ScorePanel }

const writing_panes = [
  Pane { label: "Conversation", size: 460, least: 260, collapses: true },
  Pane { label: "Transcript", least: 360 },
]

view Page() {
  <div class="app">
    <header class="top-bar"><h1>"Crosstalk"</h1></header>
    <main>
      <Panes panes={writing_panes}>
        view pane(index) {
          if index == 0 {
            <EditorPanel/>
          } else {
            <ScorePanel/>
          }
        }
      </Panes>
    </main>
    <toasts.ToastList/>
    <tooltips.Tooltips/>
  </div>
}
