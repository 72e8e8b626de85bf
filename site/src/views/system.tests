import test_tabs { BoundingBox, BrowserTab, css, wait }
import ../helpers { open_with }

with test_tabs

table Medium | width: Int | is_printing: Bool {
  desk       | 1440       | false
  phone      | 360        | false
  paper      | 794        | true
}

fn show_on(medium: Medium, tab: BrowserTab) {
  tab.resize(medium.width, 900)
  tab.set_printing(medium.is_printing)
  wait(200ms)
}

fn label(text: Str) -> Text { css(".caption[data-variants='{text}']") }

fn are_apart(boxes: [BoundingBox]) -> Bool {
  boxes.all(box => boxes.count(other => other.overlaps(box)) == 1)
}

test "a label reads whole when the next word is tagged too" {
  tab = open_with(`Dee: she {BE=zero} walkin'{ING=in} a{R=vocalized} car{R=ah}`)
  for medium in Medium.all {
    show_on(medium, tab)
    for text in ["zero", "in", "vocalized", "ah"] {
      expect tab.is_visible(label(text)) and not tab.overflows_horizontally(label(text))
    }

    expect are_apart(tab.bounding_boxes(css(".caption")))
  }
}
