// A strip that shows the whole conversation, with a lane for each speaker. It's a shortcut for the
// pointer, so keyboards and screen readers pass it by.
import browser
import ./speaker { voice_class }
import ../rules/floor { Stretch, floor_of }
import ../state/conversation
import ../state/reading

const lane_height = 10
const bar_height = 6

live floor = floor_of(conversation.transcript)

pub view Overview() {
  speakers = conversation.transcript.speakers

  if speakers.size < 2 or @floor.length == 0 { return }

  height = speakers.size * lane_height

  <div
    class="overview"
    aria-hidden="true"
    data-tip="Who talks when, with overlaps in yellow. Click to go there."
  >
    <svg
      id="overview"
      role="presentation"
      viewBox="0 0 {@floor.length} {height}"
      preserveAspectRatio="none"
      on.click={go_to(event.client_x)}
    >
      <path class="together" d={boxes(@floor.stretches, 0, height, stretch => stretch.is_overlap)}/>
      for at, name in speakers key at {
        top = at * lane_height + (lane_height - bar_height) / 2
        <path
          class="lane {voice_class(name)}"
          d={boxes(@floor.stretches, top, bar_height, stretch => stretch.speaker == name)}
        />
      }
      if @floor.stretches.first_where(stretch => stretch.line == reading.line) is some(here) {
        <path class="here" d="M{here.from} 0v{height}"/>
      }
    </svg>
  </div>
}

// One path draws all of a lane, since a long conversation has thousands of stretches.
fn boxes(stretches: [Stretch], top: Int, height: Int, is_wanted: fn(Stretch) -> Bool) -> Text {
  var path = ""
  for stretch in stretches {
    if is_wanted(stretch) {
      path.add("M{stretch.from} {top}H{stretch.to}v{height}H{stretch.from}z")
    }
  }

  path
}

fn go_to(x: F64) {
  box = document.get_element_by_id("overview")?.get_bounding_client_rect() else return
  column = ((x - box.left) / box.width * F64(@floor.length)).to_int_clamped(0, @floor.length)
  if @floor.line_at(column) is some(line) { reading.show_line(line) }
}
