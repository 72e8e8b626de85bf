fn floor(typed: Str) -> Floor { floor_of(Transcript.read(typed)) }

test "an overlap lasts as long as its longest phrase, and a pause as long as it says" {
  found = floor("A: ab [cdef]\nB: [g] h\n(2)\nA: i")
  expect found.stretches.map(it => (it.line, it.from, it.to, it.is_overlap)) == [
    (1, 0, 3, false), (1, 3, 10, true), (2, 3, 7, true), (2, 10, 12, false), (3, 12, 42, false),
    (4, 42, 44, false),
  ]
  expect found.length == 44
  expect [0, 2, 11, 12, 99].map(column => found.line_at(column) else 0) == [1, 1, 2, 3, 4]
}

test "an empty conversation has no line to go to" {
  expect floor("").length == 0 and floor("").line_at(0) is none
}
