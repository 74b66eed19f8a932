// How the name of a person, a place, a card or a drive looks on a screen. The indexes, the store's
// rules and names.stet all go by this.
import unicode

// Names that differ only in capitals, spacing or invisible characters have the same key. Otherwise
// "Edit suite" and "edit  suite" would pass for two places. With nothing visible, the key is empty.
pub fn name_key(name: Str) -> Text {
  var key = ""
  for character in name.chars {
    if is_visible(character) { key.push_char(character) }
  }

  unicode.name_key(key)
}

// Unicode doesn't count this as a space, but it's drawn as one.
const braille_blank = '\u{2800}'

fn is_visible(character: Char) -> Bool {
  not character.is_space()
    and character != braille_blank
    and not unicode.is_default_ignorable(character)
    and unicode.category(character) != :control
}

// Such a name may not be drawn on one line, or in the order that it's spelled.
pub fn has_control_or_line_break(name: Str) -> Bool {
  for character in name.chars {
    if unicode.category(character) is :control | :line_separator | :paragraph_separator {
      return true
    }

    // These control the direction of the text that follows them.
    if character is '\u{202a}'..='\u{202e}' | '\u{2066}'..='\u{2069}' { return true }
  }

  false
}
