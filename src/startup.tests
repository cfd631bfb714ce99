fn after_hearing(pieces: [(Str, Duration)]) -> Startup {
  var startup = Startup.new(Criteria { ready: "Ready", settle: 3s, timeout: 10s })
  for (output, time) in pieces { startup.hear(output, time) }
  startup
}

test "a start needs the ready message, and then a whole settling period" {
  startup = after_hearing([("Loading\nReady\n", 1s)])
  expect startup.outcome(3999ms) is none
  expect startup.outcome(4s) == :started
}

test "silence without the ready message isn't a start" {
  startup = after_hearing([("Loading\nready\n", 1s)])
  expect startup.outcome(9999ms) is none
  expect startup.outcome(10s) == :never_ready
}

test "a colored ready message counts" {
  startup = after_hearing([("\u{1b}[1;32mRea\u{1b}[", 1s), ("K\u{1b}(B\u{1b}[mdy\n", 2s)])
  expect startup.outcome(5s) == :started
}

test "more output begins the settling period again" {
  startup = after_hearing([("Ready\n", 1s), ("Loading brushes\n", 3s)])
  expect startup.outcome(5999ms) is none
  expect startup.outcome(6s) == :started
}

test "a code breaks the silence like any other output" {
  startup = after_hearing([("Ready\n", 1s), ("\u{1b}[K", 3s)])
  expect startup.outcome(5999ms) is none
  expect startup.outcome(6s) == :started
}

test "the settling period may run past the timeout, but not begin after it" {
  expect after_hearing([("Ready\n", 10s)]).outcome(11s) is none
  expect after_hearing([("Ready\n", 10s)]).outcome(13s) == :started
  expect after_hearing([("Ready\n", 9s), ("error\n", 11s)]).outcome(11s) == :never_quiet
}

test "an ending says whether the program had been ready" {
  expect after_hearing([]).outcome_after(:exited(0)) == :ended_before_ready(:exited(0))
  expect after_hearing([("Ready", 1s)]).outcome_after(:killed(11))
    == :ended_while_settling(:killed(11))
}

table Piece | text: Str {
  r         | "R"
  re        | "Re"
  e         | "e"
  ady       | "ady"
  a         | "a"
  dy        | "dy\n"
}

test "the ready message is found however the output is cut up" (pieces: List<Piece>) {
  startup = after_hearing(pieces.map(piece => (piece.text, 1s)))
  expect startup.is_ready == pieces.map(piece => piece.text).join("").contains("Ready")
}

table Insert    | printed: Str        | shown: Str {
  color         | "\u{1b}[1;32m"      | ""
  reset         | "\u{1b}[m"          | ""
  hide_cursor   | "\u{1b}[?25l"       | ""
  cursor_shape  | "\u{1b}[2 q"        | ""
  ends_in_r     | "\u{1b}[1;1R"       | ""
  two_lines     | "\u{1b}[\u{1b}[\nK" | ""
  character_set | "\u{1b}(B"          | ""
  other_set     | "\u{1b}(0"          | "\u{1b}(0"
  half_a_set    | "\u{1b}("           | "\u{1b}("
  lone_escape   | "\u{1b}"            | "\u{1b}"
  word          | "not"               | "not"
}

type Gap = Int where 0 <= it <= 5
type Inserts = List<(Gap, Insert)> where it.size <= 5
type PieceSize = Int where 1 <= it <= 12

test "codes never hide the ready message, wherever they are and however they're cut up" (
  inserts: Inserts,
  piece_size: PieceSize,
) {
  var printed = "", shown = ""
  for at, letter in "Ready\n".char_list() {
    for (gap, insert) in inserts {
      if gap != at { continue }
      printed.add(insert.printed)
      shown.add(insert.shown)
    }

    printed.push_char(letter)
    shown.push_char(letter)
  }

  // A message that's given with its codes matches too.
  ready = each("Ready", printed)
  var startup = Startup.new(Criteria { ready, settle: 3s, timeout: 10s })
  for piece in printed.bytes.chunks(piece_size) { startup.hear(piece, 1s) }
  expect (startup.outcome(4s) == :started) == (printed.contains(ready) or shown.contains(ready))
}
