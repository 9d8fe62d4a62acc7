// Names and titles, as a buyer would see them. Pasted text often has characters that don't show.
import unicode

// Two names have the same key if a buyer couldn't tell them apart, as with "Blue" and " blue".
pub fn key(name: Str) -> Text {
  visible = unicode.split_where(name, unicode.is_default_ignorable).join("")
  unicode.name_key(unicode.words(visible).join(" "))
}

pub fn looks_blank(name: Str) -> Bool { key(name).is_empty() }
