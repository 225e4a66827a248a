// The three details of a pantry that volunteers keep fresh.
import ./hours { Hours }

// `noun` is for the middle of a sentence.
pub table Detail | label: Str | noun: Str {
  hours          | "Hours"    | "hours"
  address        | "Address"  | "address"
  phone          | "Phone"    | "phone number"
}

pub type Address = Text
  where not it.is_blank() and it.char_count() <= 200, "Enter an address of up to 200 characters."

pub type Phone = Text
  where it.char_count() <= 40 and has_a_number(it), "Enter a phone number, such as 555-0142."

// Whether three digits, or a plus and two, come before any word or any sign for an extension. This
// accepts more than can be rung, since a person can make sense of "211 (24 hours)".
fn has_a_number(phone: Str) -> Bool {
  var keys = 0
  for character in phone.chars {
    if character is 'a'..='z' | 'A'..='Z' | ',' | ';' | '#' { break }
    if character.is_digit() or (character == '+' and keys == 0) { keys += 1 }
  }

  keys >= 3
}

// What one of the details says.
pub type Value = hours(Hours) | address(Address) | phone(Phone)

pub fn Value.detail(self) -> Detail {
  match self {
    :hours(_) => :hours
    :address(_) => :address
    :phone(_) => :phone
  }
}

// Returns the keys to press, or none unless all of `phone` is one plain number. No link is better
// than a guess.
pub fn dialed(phone: Str) -> Text? {
  number = (try without_extension(simplified(phone))).trim()
  if number.strip_prefix("+") is some(abroad) {
    "+{try digits_of(abroad.replace("(0)", ""), 15)}"
  } else {
    digits_of(number, 11)
  }
}

// Returns it in lowercase, with every kind of space and dash as the plain one.
fn simplified(phone: Str) -> Text {
  var text = ""
  for character in phone.lower_ascii().chars {
    text.push_char(match character {
      '\u{2010}'..='\u{2015}' | '\u{2212}' => '-'
      else => if character.is_space() { ' ' } else { character }
    })
  }

  text
}

// Returns none if there's more to the extension than its digits.
fn without_extension(phone: Str) -> Text? {
  for word in ["extension", "ext.", "ext", "x"] {
    (before, some(after)) = phone.cut_text(word) else continue
    (number, extension) = (before.trim(), after.trim())
    if extension.is_empty() or not extension.bytes.all(it => it.is_digit()) { return none }
    return number.strip_suffix(",") else number
  }

  phone
}

fn digits_of(number: Str, most: Int) -> Text? {
  var digits = ""
  for character in number.chars {
    if character.is_digit() {
      digits.push_char(character)
    } else if character is not ' ' | '-' | '.' | '(' | ')' {
      return none
    }
  }

  if 3 <= digits.size <= most { digits } else { none }
}

expect dialed("+1 (312) 555-0142") == "+13125550142"
expect dialed("555-0142 ext. 12") == "5550142"
expect Phone.of("ask at the church") is none
