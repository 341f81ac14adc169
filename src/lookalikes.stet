// Finds the published prospects that a brand-new name may be a slip for.
import unicode
import ../share/words { Name }
import ./story { Story }

const max_offers = 3

// `stems` has one for each of the prospect's names.
data Candidate { name: Name, stems: List<Text> }

// The prospects that were mentioned latest come first, and then those that came up earliest.
pub type Lookalikes { candidates: List<Candidate> }

pub fn Lookalikes.new(story: Story) -> Lookalikes {
  ranked = story.prospects.keys().sorted_by(key => -story.prospects[key].last.update)
  Lookalikes {
    candidates: ranked.map(key => Candidate {
      name: story.prospects[key].name,
      stems: story.names.keys_of(key).map(stem),
    }),
  }
}

// What the first few prospects that resemble the name with this key are called today.
pub fn Lookalikes.of(self, name_key: Str) -> List<Name> {
  wanted = stem(name_key)
  var found = List<Name>()
  for candidate in @candidates {
    if found.size == max_offers { break }
    if candidate.stems.any(it => resemble(it, wanted)) { found.push(candidate.name) }
  }

  found
}

// A key's letters and digits, without their accents. It has no capitals already, but an I may have
// stood for an i or an ı.
fn stem(name_key: Str) -> Text {
  pieces = unicode.nfd(name_key).replace("ı", "i")
  kept = unicode.split_where(pieces, c => not unicode.is_letter(c) and not unicode.is_digit(c))
  unicode.nfc(kept.join(""))  // Korean syllables were taken apart too.
}

fn resemble(one: Str, other: Str) -> Bool {
  not one.is_empty() and not other.is_empty() and (one.starts_with(other) or other.starts_with(one))
}
