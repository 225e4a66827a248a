test "a second number isn't run into the first" {
  expect dialed("555-0142 / 555-0143") == "5550142"
}

// Ways that people write one number. Each # is a digit.
const layouts = [
  "###-####",
  "(###) ###-####",
  "###/###-####",
  "###.###.####",
  "+# (###) ###–####",
  "+## ## #### ####",
  "+## #####/#####",
  "+## (#####) #####",
  "###\u{a0}###\u{2011}####",
]

fn goes_between_digits(character: Char) -> Bool {
  character.is_space() or character is '-' | '.' | ')' | '\u{2010}'..='\u{2015}' | '\u{2212}'
}

test "a link rings just the number, whatever follows it" (
  digits: [u8; 12],
  mark: Char,
  rest: Text,
) {
  var written = "", keys = "", used = 0
  for character in each(layouts).chars {
    if character == '#' {
      digit = "{digits[used] % 10}"
      written.add(digit)
      keys.add(digit)
      used += 1
    } else {
      written.push_char(character)
      if character == '+' { keys.add("+") }
    }
  }

  expect dialed(written) == keys
  if not mark.is_digit() and not goes_between_digits(mark) {
    expect dialed("{written} {mark}9{rest}") == keys
  }
}
