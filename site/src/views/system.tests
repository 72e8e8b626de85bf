import test_tabs { BoundingBox, BrowserTab, css, wait }
import ../helpers { open_with }

with test_tabs

table Medium | width: Int | is_printing: Bool {
  desk       | 1440       | false
  phone      | 360        | false
  paper      | 794        | true
  postcard   | 400        | true
}

fn show_on(medium: Medium, tab: BrowserTab) {
  tab.resize(medium.width, 900)
  tab.set_printing(medium.is_printing)
  wait(200ms)
}

fn caption(text: Str) -> Text { css(".caption[data-variants='{text}']") }

fn are_apart(boxes: [BoundingBox]) -> Bool {
  boxes.all(box => boxes.count(other => other.overlaps(box)) == 1)
}

test "a caption reads whole when the next word is tagged too" {
  tab = open_with(`Dee: she {BE=zero} walkin'{ING=in} a{R=vocalized} car{R=ah}`)
  for medium in Medium.all {
    show_on(medium, tab)
    for text in ["zero", "in", "vocalized", "ah"] {
      expect tab.is_visible(caption(text)) and not tab.overflows_horizontally(caption(text))
    }

    expect are_apart(tab.bounding_boxes(css(".caption")))
  }
}

fn right(box: BoundingBox) -> F64 { box.x + box.width }

fn bottom(box: BoundingBox) -> F64 { box.y + box.height }

// A word's box without the blank that's above and below its letters.
fn letters(box: BoundingBox) -> BoundingBox {
  BoundingBox { ..box, y: box.y + box.height * 0.14, height: box.height * 0.72 }
}

fn captions_are_legible(tab: BrowserTab) {
  captions = tab.bounding_boxes(css(".caption"))
  tagged = tab.bounding_boxes(css(".tagged"))
  words = tab.bounding_boxes(css(".piece")).map(letters)
  expect not tab.overflows_horizontally(css(".caption")) and are_apart(captions)
  expect captions.size == tagged.size

  systems = tab.bounding_boxes(css(".system"))
  for at, caption in captions {
    expect not words.any(word => word.overlaps(caption))
    expect systems[0].x - 0.5 <= caption.x and right(caption) <= right(systems[0]) + 0.5

    // It's under its own word, with no other row between them.
    own = letters(tagged[at])
    expect caption.x < right(own) and own.x < right(caption) and bottom(own) <= caption.y
    expect not words.any(word => bottom(own) < word.y < bottom(caption))
  }
}

// Words of several lengths, so that a tagged one falls at each edge of the page.
fn crowded(variant: Str) -> Text {
  tag = "\{V={variant}}"
  """
    A: a{tag} b{tag} so{tag} walkin'{tag} [c{tag} {tag}] and then d{tag} e\{V=i}
    B: [f{tag}g{tag}] oh well it was a h{tag}
    B: and so it was all a{tag}
    """
}

test "a caption of up to 12 characters reads whole and covers nothing, wherever its word is" {
  set_time_limit(120s)
  tab = open_with(crowded(each("zero", "W".repeat(12), "東".repeat(12), "ðɪŋʔɾəæɑɔʊʃ?")))
  for medium in Medium.all {
    for columns in [20, 33, 120] {
      show_on(:desk, tab)
      tab.type("Page width", "{columns}")
      show_on(medium, tab)
      captions_are_legible(tab)
    }
  }
}

test "a band stays behind its overlap when captions make the rows taller" {
  tab = open_with(
    "A: a\{V=vocalized} b\{V=i} [c]\nB: [d] e\{V=vocalized} f\{V=i} [g]\n((hm))\nC: [h]"
  )
  rows = tab.bounding_boxes(css(".staff"))
  band = tab.bounding_boxes(css(".band"))[1]
  expect rows[0].height > rows[2].height and rows[1].height > rows[2].height
  expect (band.y - rows[1].y).abs() < 0.5 and (bottom(band) - bottom(rows[3])).abs() < 0.5
}

test "all of a long broken tag is marked, so that none of it passes for talk" {
  tab = open_with(`Dee: my car{R=ah is parked far? over there} away`)
  expect tab.texts(css(".run")) == [`my car{R=ah is parked far? over there} away`]
  expect tab.texts(css(".piece.flagged")).join(" ") == `{R=ah is parked far? over there}`
  expect tab.is_visible("1 thing to fix") and tab.is_visible("Uncertain (0)")
}
