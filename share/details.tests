type Digit = Int where 0 <= it <= 9
type Gap = Int where 0 <= it < gaps.size

const gaps = ["", " ", "-", ".", " (", ") ", "\u{a0}", "\u{2011}", " – ", "\u{2212}"]

const extensions = [
  "",
  "x4",
  " X 12",
  ", ext 305",
  " Ext.7 ",
  " , EXT. 7",
  " - Extension 1234567890",
]

type Digits = List<(Gap, Digit)> where it.size <= 17

// Each of these is written after a gap.
fn written(digits: Digits) -> Text { digits.map(((gap, digit)) => "{gaps[gap]}{digit}").join("") }

test "a link rings all of a number's digits, if it has a number's worth" (digits: Digits) {
  (extension, keys) = (each(extensions), digits.map(((_, digit)) => "{digit}").join(""))
  expect dialed("{written(digits)}{extension}")
    == if 3 <= keys.size <= 11 { some(keys) } else { none }

  abroad = if 1 <= keys.size <= 13 { some("+44{keys}") } else { none }
  if not written(digits).contains("(0)") {
    expect dialed("{each("+44", " +44", "+44 (0)")}{written(digits)}{extension}") == abroad
  }
}

test "a number has from 3 to 11 digits, or up to 15 after a plus" {
  keys = "5".repeat(each(0..=17))
  expect dialed(keys) == if 3 <= keys.size <= 11 { some(keys) } else { none }
  expect dialed("+{keys}") == if 3 <= keys.size <= 15 { some("+{keys}") } else { none }
}

test "any other character, wherever it is, means that there's no link" (mark: Char, place: u8) {
  number = each("211", "+1 (312) 555-0142", "555-0142 ext. 4")
  at = Int(place) % (number.size + 1)
  may_belong = mark.is_digit() or mark.is_space() or "+-.(),xX‐‑‒–—―−".contains("{mark}")
  if not may_belong { expect dialed("{number[..at]}{mark}{number[at..]}") is none }
}

test "a sign or an extension that's out of place means that there's no link" {
  expect dialed(
    each(
      "(+44) 20 7946 0958",
      "++44 20 7946 0958",
      "555-0142 + 4",
      "555-0142, 4",
      "555-0142,",
      "555,0142 x4",
      "555-0142,, x4",
      "555-0142 x",
      "555-0142 x.4",
      "555-0142 x4 x5",
      "555-0142 ext. 4-5",
      "555-0142 extension. 4",
      "555-0142 (ext. 4)",
      "555-0142 fax 0143",
      "555-0142 next 4",
      "12 x345",
      "\u{feff}211",
    )
  ) is none
}

test "a form accepts a number that can't be rung, so long as it starts like one" {
  expect Phone.of(each("211 (24 hours)", "+12", "1/2/3", "5".repeat(40))) is not none
  expect Phone.of(each("12", "1+2", "call 555-0142", "12,3", "12;3", "#123", "5".repeat(41)))
    is none
}
