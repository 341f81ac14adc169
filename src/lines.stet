// One line of a draft or an update, as it's saved.
import unicode
import server/store
import ../share/marks { Mark }
import ../share/words { Name, News }

// What `key_of` gives for a name, which is the same for all of its spellings. A prospect may have
// many names, and names.stet has the other kind of key, which stands for the prospect.
pub type NameKey = Text

pub data Line { name_key: NameKey, name: Name, mark: Mark, news: News, formerly: Former? = none }

// What the prospect that a line renames or joins was called until then.
pub data Former { name_key: NameKey, name: Name }

// These were first saved when a prospect had just one name.
pub Line is store.Row { name_key as "prospect" }
pub Former is store.Row { name_key as "prospect" }

pub fn Line.name_keys(self) -> List<NameKey> {
  if @formerly is some(former) { [@name_key, former.name_key] } else { [@name_key] }
}

// Capitals, spacing and invisible characters can't make an old name pass for a new one.
pub fn key_of(name: Str) -> NameKey {
  visible = unicode.split_where(name, unicode.is_default_ignorable).join("")
  unicode.name_key(unicode.words(visible).join(" "))
}

// This is opaque since no proof needs to know how a key is worked out.
pub spec fn is_key_of(name_key: Str, name: Str) -> Bool {
  opaque
  if key_of(name) returns expected { name_key == expected }
}

pub spec fn Line.has_true_keys(self) -> Bool {
  is_key_of(@name_key, @name)
    and if @formerly is some(former) { is_key_of(former.name_key, former.name) }
}
