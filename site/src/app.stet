import extra/panes { Pane, Panes }
import ./state/conversation
import ./views/score { ScorePanel }

const writing_panes = [
  Pane { label: "Conversation", size: 460, least: 260, collapses: true },
  Pane { label: "Transcript", least: 360 },
]

view Page() {
  <div class="app">
    <header class="top-bar"><h1>"Crosstalk"</h1></header>
    <main>
      <Panes panes={writing_panes}>
        view pane(index) {
          if index == 0 {
            <textarea
              aria-label="Conversation"
              value={conversation.source}
              on.input={conversation.set_source(value)}
            ></textarea>
          } else {
            <ScorePanel/>
          }
        }
      </Panes>
    </main>
  </div>
}
