// The two ways that the four panels are arranged.
import extra/panes { Pane, Panes }
import widgets/tabs
import ./counts { ConversationCounts }
import ./editor { EditorPanel }
import ./examples { ConversationExamples }
import ./score { ScorePanel }
import ../state/screen { Part }

const halves = [
  Pane { label: "Conversation and transcript", least: 220 },
  Pane { label: "Counts and examples", size: 250, least: 140, collapses: true },
]

const writing_panes = [
  Pane { label: "Conversation", size: 460, least: 260, collapses: true },
  Pane { label: "Transcript", least: 360 },
]

const counting_panes = [
  Pane { label: "Counts", size: 460, least: 260 },
  Pane { label: "Examples", least: 360 },
]

pub view Desk() {
  <Panes panes={halves} is_stacked={true}>
    view pane(half) {
      if half == 0 { <Writing/> } else { <Counting/> }
    }
  </Panes>
}

view Writing() {
  var sizes = List<Int>()

  task reopen_editor {
    restart on screen.calls_for_editor

    if @sizes.first() == 0 { @sizes = [] }
  }

  <Panes panes={writing_panes} sizes={edit @sizes}>
    view pane(side) {
      if side == 0 {
        <EditorPanel/>
      } else {
        <ScorePanel/>
      }
    }
  </Panes>
}

view Counting() {
  <Panes panes={counting_panes}>
    view pane(side) {
      if side == 0 { <ConversationCounts/> } else { <ConversationExamples/> }
    }
  </Panes>
}

// The parts that aren't showing are only hidden, so that they keep their place and their undo.
pub view Phone() {
  <div class="phone">
    <tabs.Panel id="parts" class="parts">
      <div class.away={screen.part is not :write}><EditorPanel/></div>
      <div class.away={screen.part is not :transcript}><ScorePanel/></div>
      <div class="halves" class.away={screen.part is not :counts}>
        <ConversationCounts/>
        <ConversationExamples/>
      </div>
    </tabs.Panel>
    <tabs.Tabs
      id="parts"
      class="part-tabs"
      aria-label="Parts"
      items={Part.all}
      selected={screen.part}
      on.select={screen.show(value)}
    >
      view label(part) { {part.label} }
    </tabs.Tabs>
  </div>
}
