// What people type, for both the server and the page. A form shows the message after each `where`.

// The name of a person, a company or a prospect.
pub type Name = Text
  where not it.is_blank() and it.char_count() <= 80, "Enter a name of up to 80 characters."
