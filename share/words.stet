// The kinds of text that people type. A form shows the message that follows each `where`.
import unicode

pub type Name = Text
  where not unicode.trim(it).is_empty() and it.char_count() <= 40,
    "Enter a name of up to 40 characters."

pub type Note = Text where it.char_count() <= 500, "Keep this to 500 characters."

pub type Reason = Text
  where not it.is_blank() and it.char_count() <= 500, "Say what's wrong, in up to 500 characters."
