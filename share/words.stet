// What people type, for both the server and the page. A form shows the message after each `where`.

// The name of a person, a company or a prospect.
pub type Name = Text
  where not it.is_blank() and it.char_count() <= 80, "Enter a name of up to 80 characters."

// What a line says about its prospect.
pub type News = Text
  where not it.is_blank() and it.char_count() <= 240, "Say what happened, in up to 240 characters."

// What an adviser asks about the prospect that they pin. It may be empty.
pub type Question = Text where it.char_count() <= 240, "Keep the question to 240 characters."
