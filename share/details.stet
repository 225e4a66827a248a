// The three details of a pantry that volunteers keep fresh.
import ./hours { Hours }

// `noun` is for the middle of a sentence.
pub table Detail | label: Str | noun: Str {
  hours          | "Hours"    | "hours"
  address        | "Address"  | "address"
  phone          | "Phone"    | "phone number"
}

pub type Address = Text
  where not it.is_blank() and it.char_count() <= 200, "Enter an address of up to 200 characters."

pub type Phone = Text
  where it.char_count() <= 40 and dialed(it).size >= 3, "Enter a phone number, such as 555-0142."

// What one of the details says.
pub type Value = hours(Hours) | address(Address) | phone(Phone)

pub fn Value.detail(self) -> Detail {
  match self {
    :hours(_) => :hours
    :address(_) => :address
    :phone(_) => :phone
  }
}

// Returns the keys to press. It stops at a word, so that an extension isn't run into the number.
pub fn dialed(phone: Str) -> Text {
  var keys = ""
  for character in phone.chars {
    if character.is_digit() or (character == '+' and keys.is_empty()) {
      keys.push_char(character)
    } else if character is 'a'..='z' | 'A'..='Z' | ',' | ';' | '#' {
      break
    }
  }

  keys
}

expect dialed("+1 (312) 555-0142") == "+13125550142"
expect dialed("555-0142 ext. 12") == "5550142"
expect Phone.of("ask at the church") is none
