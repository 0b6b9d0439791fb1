// What people type into forms. A form shows the message that follows each `where`.
import unicode

pub type FoodName = Text
  where not it.is_blank() and it.char_count() <= 60, "Enter a name of up to 60 characters."

pub type KeepsDays = Int where 0 <= it <= 3650, "Enter from 0 to 3,650 days."

// A supplier, or a place such as "Walk-in, shelf 2". It may be blank.
pub type ShortText = Text where it.char_count() <= 60, "Keep this to 60 characters."

pub fn trimmed(text: ShortText) -> ShortText {
  ShortText.of(unicode.trim(text)) else panic("trimming adds nothing")
}
