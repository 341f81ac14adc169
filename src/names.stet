// Which names mean one prospect. Each name means a prospect of its own, until a published line says
// that it was formerly another.
import ../share/words { Name }
import ./story { Line }

// Everything here goes by a name's `prospect_key`. A prospect's key is that of one of its names.
pub type Names {
  // The latest spelling of each published name, in the order that they came up.
  pub readonly spellings: Map<Text, Name> = Map(),

  // The prospect of each name that isn't its key, and those same names by prospect.
  prospects: Map<Text, Text> = Map(),
  aliases: Map<Text, List<Text>> = Map(),
}

// Takes the lines of each update, oldest first.
pub fn Names.of(updates: [List<Line>]) -> Names {
  var names = Names {}
  for lines in updates {
    for line in lines { names.add(line) }
  }

  names
}

fn Names.add(edit self, line: Line) {
  if line.formerly is not none or not @spellings.has(line.prospect) {
    @spellings[line.prospect] = line.name
  }

  if line.formerly is some(former) {
    (kept, gone) = (Text(@prospect_of(former.prospect)), Text(@prospect_of(line.prospect)))
    if kept != gone { @join(kept, gone) }
  }
}

fn Names.join(edit self, kept: Str, gone: Str) {
  var moved = @aliases.swap_remove(gone) else []
  moved.push(gone)
  for key in moved { @prospects[key] = kept }
  @aliases.get_or_insert(kept, []).append(moved)
}

// The key of the prospect that a name means.
pub fn Names.prospect_of(self, key: Str) -> Str { @prospects.get(key) else key }

// A draft's line may be about two prospects, which are one once it's published.
pub fn Names.prospects_of(self, line: Line) -> List<Text> {
  line.keys().map(key => Text(@prospect_of(key)))
}

pub fn Names.is_about(self, line: Line, key: Str) -> Bool {
  prospect = @prospect_of(key)
  @prospect_of(line.prospect) == prospect
    or (line.formerly is some(former) and @prospect_of(former.prospect) == prospect)
}

pub fn Names.mentions(self, lines: [Line], key: Str) -> Bool {
  lines.any(line => @is_about(line, key))
}

// Each name has a number, which counts them in the order that they came up, so it never changes.
pub fn Names.number_of(self, key: Str) -> Int {
  (@spellings.position(key) else panic("the name has been published")) + 1
}

// The key of the prospect that has the name with this number.
pub fn Names.numbered(self, number: Int) -> Str? {
  if 1 <= number <= @spellings.size { @prospect_of(@spellings.key_at(number - 1)) } else { none }
}

// The keys of all of a prospect's names, in the order that they came up.
pub fn Names.keys_of(self, prospect: Str) -> List<Text> {
  aliases = @aliases.get(prospect) else return [prospect]
  (aliases + [prospect]).sorted_by(key => @number_of(key))
}
