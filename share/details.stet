// The three details of a pantry that volunteers keep fresh.
import ./hours { Hours }

// `noun` is for the middle of a sentence.
pub table Detail | label: Str | noun: Str {
  hours          | "Hours"    | "hours"
  address        | "Address"  | "address"
  phone          | "Phone"    | "phone number"
}

pub type Address = Text
  where not it.is_blank() and it.char_count() <= 200, "Enter an address of up to 200 characters."

pub type Phone = Text
  where it.char_count() <= 40 and has_a_number(it), "Enter a phone number, such as 555-0142."

// Whether three digits, or a plus and two, come before any word or any sign for an extension. This
// accepts more than can be rung, since a person can make sense of "211 (24 hours)".
fn has_a_number(phone: Str) -> Bool {
  var keys = 0
  for character in phone.chars {
    if character is 'a'..='z' | 'A'..='Z' | ',' | ';' | '#' { break }
    if character.is_digit() or (character == '+' and keys == 0) { keys += 1 }
  }

  keys >= 3
}

// What one of the details says.
pub type Value = hours(Hours) | address(Address) | phone(Phone)

pub fn Value.detail(self) -> Detail {
  match self {
    :hours(_) => :hours
    :address(_) => :address
    :phone(_) => :phone
  }
}

// Returns the keys to press. It stops at a word, and once there are enough for a whole number, at
// any sign that doesn't join digits. So an extension or a second number isn't run into the first.
pub fn dialed(phone: Str) -> Text {
  var keys = ""
  for character in phone.chars {
    if character.is_digit() or (character == '+' and keys.is_empty()) {
      keys.push_char(character)
    } else if character is 'a'..='z' | 'A'..='Z' | ',' | ';' | '#' {
      break
    } else if is_long_enough(keys) and not joins_digits(character) {
      break
    }
  }

  keys
}

// A slash or a bracket before this may only be setting off the area code.
fn is_long_enough(keys: Str) -> Bool {
  keys.size >= if keys.starts_with("+") { 11 } else { 7 }
}

fn joins_digits(character: Char) -> Bool {
  character.is_space() or character is '-' | '.' | ')' | '\u{2010}'..='\u{2015}' | '\u{2212}'
}

expect dialed("+1 (312) 555-0142") == "+13125550142"
expect dialed("555-0142 ext. 12") == "5550142"
expect Phone.of("ask at the church") is none
