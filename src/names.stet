// How the names of pantries, neighborhoods and members are told apart.
import unicode

// Names that read the same on a page have the same key. A page draws a run of spaces as one, and a
// phone types a curly apostrophe where a computer types a straight one.
pub fn reading_key(name: Str) -> Text {
  var plain = ""
  for character in unicode.name_key(name).chars {
    if character.is_space() {
      plain.push(' ')
    } else if character is '‘' | '’' {
      plain.push('\'')
    } else if not unicode.is_default_ignorable(character) {
      plain.push_char(character)
    }
  }

  plain.words().list().join(" ")
}
