import ./tokens { tokenize }

fn pieces(line: Str) -> List<Piece> { pieces_of(tokenize(line)) }

// Each piece's text, with an underscore for the space after it.
fn shown(line: Str) -> List<Text> {
  pieces(line).map(piece => if piece.has_space_after { "{piece.text}_" } else { piece.text })
}

fn tagged(line: Str) -> List<Text> {
  pieces(line).flat_map(piece => piece.tags.map(it => "{piece.text} {it.tag.variable}"))
}

test "names, tags and overlap numbers take up no room" {
  expect shown(`Dee:  wal[#2 kin'{ING=in},  home]`) == ["wal", "[", "kin'", ",_", "home", "]_"]
  expect shown("Dee: [ so") == ["[", "so_"]
  expect shown("Dee:").is_empty()
}

test "a tag belongs to the word that it touches" {
  expect tagged(`thinkin'{TH=f}{ING=in} car{R=0}`) == ["thinkin' TH", "thinkin' ING", "car R"]
  expect tagged(`[walkin']{ING=in} (car){R=0}`) == ["walkin' ING", "car R"]
  expect tagged(`thir{R=0}ty`) == ["thir R"]
}

test "a tag that touches no word marks something that wasn't said" {
  expect shown(`she {BE=zero} nice`) == ["she_", "∅_", "nice_"]
  expect tagged(`[{BE=zero}{X=y}`) == ["∅ BE", "∅ X"]
}

test "the words of a note are told from speech" {
  expect pieces("a ((b)) c").map(piece => piece.style) == [:speech, :note, :note, :note, :speech]
}

test "width is counted in columns, and not in bytes" {
  expect pieces("ðə 東京 e\u{301}").map(piece => Int(piece.width)) == [2, 4, 1]
}

test "a long word is cut between its characters" {
  expect shown("a".repeat(41)) == ["a".repeat(20), "a".repeat(20), "a_"]
  expect shown("e\u{301}".repeat(21)) == ["e\u{301}".repeat(20), "e\u{301}_"]
  expect pieces("語".repeat(11)).map(piece => (Int(piece.start), Int(piece.width)))
    == [(0, 20), (30, 2)]
}
