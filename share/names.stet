// Comparing names as they read, whichever keyboard they were typed on.
import text_search
import unicode

// Two names have the same key if they differ only in case, in spacing, in invisible characters or
// in the shape of an apostrophe.
pub fn key_of(name: Str) -> Text { unicode.name_key(plain(name)) }

// These two are for pickers, and ignore accents as well.
pub fn has_typed(name: Str, typed: Str) -> Bool { text_search.contains(plain(name), plain(typed)) }

pub fn is_all_typed(name: Str, typed: Str) -> Bool {
  text_search.fold(plain(name)) == text_search.fold(plain(typed))
}

fn plain(typed: Str) -> Text {
  var visible = ""
  for char in typed.chars {
    if unicode.is_default_ignorable(char) { continue }
    visible.push_char(if char is '‘' | '’' { '\'' } else { char })
  }

  unicode.words(visible).join(" ")
}

expect key_of(" Chef’s \u{200b} DIP ") == "chef's dip"
expect key_of("Pâte") != key_of("Pâté")
