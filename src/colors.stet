// Takes the color and cursor codes out of a program's output. A code is ESC [ up to the next letter,
// or ESC ( B.

const escape: u8 = 0x1b

// The output without its codes, and without one that's cut off at the end.
pub spec fn visible(output: [u8]) -> [u8] {
  if output.size == 0 or output == [escape] or output == [escape, '('] { return [] }
  if output.starts_with([escape, '(', 'B']) { return visible(output[3..]) }
  if output.starts_with([escape, '[']) { return visible(after_letter(output[2..])) }
  [output[0]] + visible(output[1..])
}

spec fn after_letter(bytes: [u8]) -> [u8] {
  claim result.size <= bytes.size

  if bytes.size == 0 { [] } else if bytes[0].is_letter() { bytes[1..] } else { after_letter(bytes[1..]) }
}
