// The texts that describe a repair or a workshop. A form shows the message after each `where`.
pub type Name = Text
  where not it.is_blank() and it.char_count() <= 100, "Fill this in, in up to 100 characters."

pub type Notes = Text where it.char_count() <= 2_000, "Keep this to 2,000 characters."
