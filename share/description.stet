// What people type about a pour. A form shows the message that follows each `where`.

pub type Phrase = Text
  where not it.is_blank() and it.char_count() <= 120, "Enter a few words, up to 120 characters."

pub type Ticket = Text where it.char_count() <= 40, "Enter up to 40 characters."

// `element` is the part of the viaduct that was poured, and `ticket` is from the delivery note.
pub data Description { element: Phrase, ticket: Ticket = "" }
