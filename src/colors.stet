// Takes the color and cursor codes out of a program's output. A code is ESC [ up to the next
// letter, or ESC ( B.

const escape: u8 = 0x1b

// The output without its codes, and without one that's cut off at the end.
pub spec fn visible(output: [u8]) -> [u8] {
  if output.size == 0 or output == [escape] or output == [escape, '('] { return [] }
  if output.starts_with([escape, '(', 'B']) { return visible(output[3..]) }
  if output.starts_with([escape, '[']) { return visible(after_letter(output[2..])) }
  [output[0]] + visible(output[1..])
}

spec fn after_letter(bytes: [u8]) -> [u8] {
  claim result.size <= bytes.size

  if bytes.size == 0 {
    []
  } else if bytes[0].is_letter() {
    bytes[1..]
  } else {
    after_letter(bytes[1..])
  }
}

// How far the output has got into a code, and the shortest output that gets as far.
table Progress      | opening: Str {
  outside           | ""
  after_escape      | "\u{1b}"
  after_bracket     | "\u{1b}["
  after_parenthesis | "\u{1b}("
}

table advance(progress: Progress, byte: u8) -> Progress {
  :after_bracket | 'a'..='z' or 'A'..='Z' => :outside
  :after_bracket | _                      => :after_bracket
  :after_escape  | '['                    => :after_bracket
  :after_escape  | '('                    => :after_parenthesis
  _              | 0x1b                   => :after_escape
  _              | _                      => :outside
}

pub type Filter {
  progress: Progress = :outside,
  pub readonly heard: ProofOnly<List<u8>> = proof_only([]),
}
  claim @progress == progress_after(@heard)

pub fn Filter.new() -> Filter {
  claim result.heard.size == 0

  Filter {}
}

// Returns the next piece of output without its codes. What may yet turn out to be one is held back.
pub fn Filter.pass(edit self, piece: [u8]) -> List<u8> {
  claim @heard == old @heard + piece and visible(@heard) == visible(old @heard) + result

  var text = List<u8>()
  for byte in piece {
    proof resumes(@heard, [byte])
    show(@progress, byte, edit text)
    @progress = advance(@progress, byte)
    @heard = proof_only(@heard + [byte])
  }

  text
}

// Adds the byte unless it's part of a code, and before it whatever has turned out not to be one.
fn show(progress: Progress, byte: u8, edit text: List<u8>) {
  claim text == old text + visible(progress.opening.bytes + [byte])

  if (progress, byte) is (:after_bracket, _)
      | (:after_escape, '[' | '(')
      | (:after_parenthesis, 'B') {
    return
  }

  text.extend(progress.opening)
  if byte != escape { text.push(byte) }
}

spec fn progress_after(output: [u8]) -> Progress {
  last = output.last() else return :outside
  advance(progress_after(output[..output.size - 1]), last)
}

// The output can be cut anywhere, so long as the rest is read from the same point in a code.
proof fn resumes(start: [u8], rest: [u8]) {
  claim visible(start + rest)
    == visible(start) + visible(progress_after(start).opening.bytes + rest)

  if start.last() is some(last) {
    before = start[..start.size - 1]
    resumes(before, [last])
    resumes(before, [last] + rest)
    resumes_after_byte(progress_after(before), last, rest)
  }
}

proof fn resumes_after_byte(progress: Progress, byte: u8, rest: [u8]) {
  claim visible(progress.opening.bytes + ([byte] + rest))
      == visible(progress.opening.bytes + [byte])
        + visible(advance(progress, byte).opening.bytes + rest) by {
    cases progress
  }
}
