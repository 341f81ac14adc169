// Finds the published prospects that a brand-new name may be a slip for.
import unicode
import ../share/words { Name }
import ./story { Story }

const max_offers = 3

// `stems` has one for each of the prospect's names.
data Candidate { name: Name, stems: List<Text> }

// The prospects that were mentioned latest come first, and then those that came up earliest.
pub type Lookalikes { candidates: List<Candidate> }

pub fn Lookalikes.new(story: Story) -> Lookalikes {
  ranked = story.prospects.keys().sorted_by(key => -story.prospects[key].last.update)
  Lookalikes {
    candidates: ranked.map(key => Candidate {
      name: story.prospects[key].name,
      stems: story.names.keys_of(key).map(stem),
    }),
  }
}

// What the first few prospects that resemble the name with this key are called today.
pub fn Lookalikes.of(self, key: Str) -> List<Name> {
  wanted = stem(key)
  var found = List<Name>()
  for candidate in @candidates {
    if found.size == max_offers { break }
    if candidate.stems.any(it => resemble(it, wanted)) { found.push(candidate.name) }
  }

  found
}

// A key's letters and digits. It has no capitals already.
fn stem(key: Str) -> Text {
  unicode.split_where(key, c => not unicode.is_letter(c) and not unicode.is_digit(c)).join("")
}

fn resemble(one: Str, other: Str) -> Bool {
  not one.is_empty() and not other.is_empty() and (one.starts_with(other) or other.starts_with(one))
}
