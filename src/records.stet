// The rows that the register is made of. A form shows the message that follows each `where`.
import unicode
import server/store

pub type UserName = Text
  where not it.is_blank() and it.char_count() <= 100, "Enter a name of up to 100 characters."

pub type Label = Text
  where not unicode.trim(it).is_empty() and it.char_count() <= 40,
    "Enter a name of up to 40 characters."

// Labels that differ only in capitals or spacing have the same key. Otherwise "Edit suite" and
// "edit  suite" would pass for two places.
pub fn label_key(label: Str) -> Text {
  var key = ""
  for character in label.chars {
    if not character.is_space() { key.push_char(character) }
  }

  unicode.name_key(key)
}

// ## Places

pub data Place { name: Label }

pub data PlaceIndexes { name: store.Index<Text> }

pub PlaceIndexes is store.Indexes<Text, Place> {
  fn add_keys(edit self, _id: Text, place: Place) { @name.add_unique(label_key(place.name)) }
}
