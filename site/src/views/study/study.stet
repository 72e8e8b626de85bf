// The study's panels, and how they're arranged.
import extra/panes { Pane, Panes }
import widgets/tabs
import ./conversations { ConversationsPanel }
import ./counts { StudyCounts }
import ./examples { StudyExamples }
import ./speakers { SpeakersPanel }
import ../../state/screen { StudyPart }
import ../../state/study

const sides = [
  Pane { label: "Conversations and speakers", size: 460, least: 260 },
  Pane { label: "The study's counts and examples", least: 360 },
]

const choosing_panes = [
  Pane { label: "Conversations in the study", size: 300, least: 140 },
  Pane { label: "Speakers", least: 180 },
]

const counting_panes = [
  Pane { label: "The study's counts", least: 140 },
  Pane { label: "The study's examples", least: 140 },
]

pub view Study() {
  if study.unread > 0 {
    <p class="empty reading" role="status">
      "Reading the conversations, with {study.unread} to go…"
    </p>
  }
  <div class="layer" class.away={study.unread > 0}>
    if screen.is_narrow { <Phone/> } else { <Desk/> }
  </div>
}

view Desk() {
  <Panes panes={sides}>
    view pane(side) {
      if side == 0 { <Choosing/> } else { <Counting/> }
    }
  </Panes>
}

view Choosing() {
  <Panes panes={choosing_panes} is_stacked={true}>
    view pane(half) {
      if half == 0 { <ConversationsPanel/> } else { <SpeakersPanel/> }
    }
  </Panes>
}

view Counting() {
  <Panes panes={counting_panes} is_stacked={true}>
    view pane(half) {
      if half == 0 { <StudyCounts/> } else { <StudyExamples/> }
    }
  </Panes>
}

view Phone() {
  <div class="phone">
    <tabs.Panel id="study-parts" class="parts">
      <div class.away={screen.study_part is not :conversations}><ConversationsPanel/></div>
      <div class.away={screen.study_part is not :speakers}><SpeakersPanel/></div>
      <div class="halves" class.away={screen.study_part is not :counts}>
        <StudyCounts/>
        <StudyExamples/>
      </div>
    </tabs.Panel>
    <tabs.Tabs
      id="study-parts"
      class="part-tabs"
      aria-label="Parts of the study"
      items={StudyPart.all}
      selected={screen.study_part}
      on.select={screen.show_in_study(value)}
    >
      view label(part) { {part.label} }
    </tabs.Tabs>
  </div>
}
