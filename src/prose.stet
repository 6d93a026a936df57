// The kinds of text that people write. A form shows the message that follows each `where`.
pub type Prose = Text
  where not it.is_blank() and it.char_count() <= 2_000,
    "Write something, in up to 2,000 characters."

pub type Note = Text where it.char_count() <= 500, "Keep the note to 500 characters."
