// The selection is written between < and >, before the command and after it.
fn after(command: Command, marked: Str) -> Text? {
  line = marked.replace("<", "").replace(">", "")
  from = marked.cut('<').0.size
  change = try edit_for(command, line, Span { from, to: marked.cut('>').0.size - 1 })
  edited = "{line[..change.replaced.from]}{change.text}{line[change.replaced.to..]}"
  (start, end) = (change.selected.from, change.selected.to)
  "{edited[..start]}<{edited[start..end]}>{edited[end..]}"
}

fn tag(variable: Str, variant: Str) -> Command { :tag(Tag { variable, variant }) }

test "brackets go round the selected words, or round the caret" {
  expect after(:overlap, "Zoë: so< we went >home") == "Zoë: so [we went]<> home"
  expect after(:note, "A: so <>") == "A: so ((<>))"
}

test "brackets never cut a name or a tag" {
  expect after(:overlap, `<Dee: my car{R>=0} now`) == `Dee: [my car{R=0}]<> now`
  expect after(:overlap, "D<>ee: so") == "Dee:[<>] so"
}

test "a pause is spaced, and its length is ready to be typed over" {
  expect after(:pause, "A: so<> then") == "A: so (<0.5>) then"
  expect after(:pause, "A: so <>then") == "A: so (<0.5>) then"
  expect after(:pause, "<>") == "(<0.5>)"
}

test "a mark can go before a tag that has no word, or round it" {
  expect after(:pause, `A: she <>{BE=zero}`) == `A: she (<0.5>) {BE=zero}`
  expect after(:note, `A: she <>{BE=zero}`) == `A: she ((<>)) {BE=zero}`
  expect after(:overlap, `A: she <{BE=zero}>`) == `A: she [{BE=zero}]<>`
}

test "a tag goes at the end of the word, inside its brackets and punctuation" {
  expect after(tag("ING", "in"), "A: [wal<>kin',] so") == `A: [walkin'{ING=in}<>,] so`
  expect after(tag("R", "0"), "A: my <car >now") == `A: my car{R=0}<> now`
  expect after(tag("R", "0"), "A: car (0.5) <>") == `A: car{R=0}<> (0.5) `
  expect after(tag("BE", "zero"), "A: <>") == `A: {BE=zero}<>`
  expect after(:new_tag, "A: <>car.") == `A: car{<NAME>=variant}.`
}

test "tagging a word again changes its variant, and leaves its other variables alone" {
  expect after(tag("ING", "ing"), `A: <>thinkin'{ING=in?}{TH=f}`) == `A: thinkin'{ING=ing}<>{TH=f}`
  expect after(tag("TH", "f"), `A: <>thinkin'{ING=in}`) == `A: thinkin'{ING=in}{TH=f}<>`
  expect after(tag("R", "r"), `A: har{R=0}bo<>r{R=0}`) == `A: har{R=0}bor{R=r}<>`
}

test "tagging a word leaves the tag of the word before it alone" {
  expect after(tag("R", "0"), `A: car{R=r}(.)f<>ar`) == `A: car{R=r}(.)far{R=0}<>`
  expect after(tag("R", "0"), `A: [car{R=r}][f<>ar]`) == `A: [car{R=r}][far{R=0}<>]`
}

test "a cursor just before a tag that has no word chooses that tag" {
  expect after(tag("R", "0"), `A: car{R=r} <>{R=ah}`) == `A: car{R=r} {R=0}<>`
  expect after(:toggle_doubt, `A: car{R=r}(.)<>{R=ah}`) == `A: car{R=r}(.){R=ah?}<>`
}

test "a cursor beside a mark, and in no word, goes by the word that follows the mark" {
  expect after(tag("R", "0"), `A: car{R=r}(.<>)far`) == `A: car{R=r}(.)far{R=0}<>`
  expect after(tag("R", "0"), `A: [car{R=r}]<>[far]`) == `A: [car{R=r}][far{R=0}<>]`
  expect after(tag("R", "0"), `A: car{R=r} <>—far`) == `A: car{R=r} —far{R=0}<>`
}

test "doubt is added to a tag, and taken off again" {
  expect after(:toggle_doubt, `A: c<>ar{R=0}`) == `A: car{R=0?}<>`
  expect after(:toggle_doubt, `A: car{R=0?}<>`) == `A: car{R=0}<>`
  expect after(:toggle_doubt, "A: car<>") is none
  expect after(:toggle_doubt, `A: car{R=?}<>`) is none
}

const scraps = ["A:", " ", "[", "[#1 ", "]", "((", "(.)", ",", "é", "\{", `{R=0}`]

test "no button loses a word or a tag, wherever the selection is" (
  picks: List<u8>,
  from: u8,
  to: u8,
) {
  line = picks.map(pick => Text(scraps[Int(pick) % scraps.size])).join("")
  ends = [from, to].map(end => line.first_bytes(Int(end) % (line.size + 1)).size).sorted()
  command = each(Command.overlap, Command.note, Command.pause, Command.new_tag, tag("X", "y"))
  change =
    edit_for(command, line, Span { from: ends[0], to: ends[1] }) else panic("it always applies")
  edited = "{line[..change.replaced.from]}{change.text}{line[change.replaced.to..]}"
  expect edited.count("é") == line.count("é") and edited.count(`{R=0}`) == line.count(`{R=0}`)
}
