// Keeps text that doesn't show from passing for a name or for news. This isn't in their types,
// since rows that were saved before it have to stay readable.
import calls
import unicode

// Fails unless a person's, a company's or a prospect's name has something to read in it.
pub fn check_name(name: Str) {
  claim succeeds == shows(name)

  if not shows(name) { fail calls.invalid("Enter a name.", field: "name") }
}

pub fn shows(text: Str) -> Bool { not unicode.trim_where(text, is_shapeless).is_empty() }

// Whether `key_of` goes by just what a reader sees of this name.
pub fn hides_nothing(name: Str) -> Bool { unicode.trim_where(name, is_harmless).is_empty() }

fn is_shapeless(c: Char) -> Bool {
  c.is_space()
    or unicode.is_default_ignorable(c)
    or unicode.category(c) is :control | :format
    or c is '\u{2800}' | '\u{fffc}' | '\u{1d159}'  // symbols that are drawn as nothing
}

fn is_harmless(c: Char) -> Bool {
  // These change the order that letters are drawn in.
  if c is '\u{202a}'..='\u{202e}' | '\u{2066}'..='\u{2069}' { return false }

  // A key leaves these out, or has a space for them.
  if c.is_space() or unicode.is_default_ignorable(c) { return true }

  // The key of an unassigned character could change with the next Unicode.
  not is_shapeless(c) and unicode.category(c) is not :unassigned
}
