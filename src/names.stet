// Which names mean one prospect. Each name means a prospect of its own, until a published line says
// that it was formerly another.
import ../share/words { Name }
import ./lines { Line, NameKey }

// What stands for a prospect, whichever of its names is used. It's the key of one of those, so it
// can be passed as a name's key, but a name's has to go through `prospect_of` to become one. A
// prospect keeps its key when it's renamed, and a join keeps the former prospect's.
pub type ProspectKey = Text

pub type Names {
  // The latest spelling of each published name, in the order that they came up.
  pub readonly spellings: Map<NameKey, Name> = Map(),

  // The prospect of each name that isn't its key, and those same names by prospect.
  prospects: Map<NameKey, ProspectKey> = Map(),
  aliases: Map<ProspectKey, List<NameKey>> = Map(),
}
  claim every name_key, prospect in @prospects {
    not @prospects.has(prospect) and @aliases.get(prospect) is some(keys) and keys.has(name_key)
  }
  claim every prospect, keys in @aliases {
    every name_key in keys { @prospects.get(name_key) == prospect }
  }

// Takes the lines of each update, oldest first.
pub fn Names.of(updates: [List<Line>]) -> Names {
  claim result.are_true_to(in_order(updates))
  claim every lines in updates {
    every line in lines { result.have_taken(line) }
  }

  var names = Names {}
  for at, lines in updates {
    invariant names.are_true_to(in_order(updates[..at]))
    invariant every it in updates[..at] {
      every line in it { names.have_taken(line) }
    }

    for done, line in lines {
      invariant names.are_true_to(in_order(updates[..at]) + lines[..done])
      invariant every it in updates[..at] {
        every earlier in it { names.have_taken(earlier) }
      }

      invariant every earlier in lines[..done] { names.have_taken(earlier) }

      spec said = in_order(updates[..at]) + lines[..done]
      names.add(line)
      prove names.are_true_to(said + [line])
    }
  }

  names
}

fn Names.add(edit self, line: Line) {
  claim @spellings.keys() == with_key((old @spellings).keys(), line.name_key)
  claim every name_key: Text {
    @prospect_of(name_key)
      == if line.formerly is some(former)
          and (old self).prospect_of(name_key) == (old self).prospect_of(line.name_key) {
            (old self).prospect_of(former.name_key)
          } else {
            (old self).prospect_of(name_key)
          }
  }

  if line.formerly is not none or not @spellings.has(line.name_key) {
    @spellings[line.name_key] = line.name
  }

  if line.formerly is some(former) {
    (kept, gone) = (Text(@prospect_of(former.name_key)), Text(@prospect_of(line.name_key)))
    if kept != gone { @join(kept, gone) }
  }
}

fn Names.join(edit self, kept: Str, gone: Str) {
  proved require kept != gone and not @prospects.has(kept) and not @prospects.has(gone)
  claim identical(@spellings, old @spellings)
  claim every name_key: Text {
    @prospect_of(name_key)
      == if (old self).prospect_of(name_key) == gone {
        kept
      } else {
        (old self).prospect_of(name_key)
      }
  }

  var moved = @aliases.swap_remove(gone) else []
  moved.push(gone)
  assign(edit @prospects, moved, kept)
  @aliases.get_or_insert(kept, []).append(moved)
}

fn assign(edit prospects: Map<NameKey, ProspectKey>, keys: [NameKey], prospect: Str) {
  claim every name_key: Text {
    prospects.get(name_key)
      == if keys.has(name_key) { some(prospect) } else { (old prospects).get(name_key) }
  }

  for name_key in keys { prospects[name_key] = prospect }
}

// The key of the prospect that a name means.
pub fn Names.prospect_of(self, name_key: Str) -> Str { @prospects.get(name_key) else name_key }

// A draft's line may be about two prospects, which are one once it's published.
pub fn Names.prospects_of(self, line: Line) -> List<ProspectKey> {
  line.name_keys().map(name_key => Text(@prospect_of(name_key)))
}

pub fn Names.is_about(self, line: Line, name_key: Str) -> Bool {
  prospect = @prospect_of(name_key)
  @prospect_of(line.name_key) == prospect
    or (line.formerly is some(former) and @prospect_of(former.name_key) == prospect)
}

pub fn Names.mentions(self, lines: [Line], name_key: Str) -> Bool {
  claim result == any line in lines { @is_about(line, name_key) }

  lines.any(line => @is_about(line, name_key))
}

// Each name has a number, which counts them in the order that they came up, so it never changes.
pub fn Names.number_of(self, name_key: Str) -> Int {
  proved require @spellings.has(name_key)
  claim @numbered(result) == @prospect_of(name_key)

  (@spellings.position(name_key) else panic("the name has been published")) + 1
}

// The key of the prospect that has the name with this number.
pub fn Names.numbered(self, number: Int) -> Str? {
  if 1 <= number <= @spellings.size { @prospect_of(@spellings.key_at(number - 1)) } else { none }
}

// The keys of all of a prospect's names, in the order that they came up.
pub fn Names.keys_of(self, prospect: Str) -> List<NameKey> {
  aliases = @aliases.get(prospect) else return [prospect]
  (aliases + [prospect]).sorted_by(
    name_key => @spellings.position(name_key) else panic("each has been published")
  )
}

// ## What's proved
// `said` is every published line, oldest first.

pub spec fn Names.are_true_to(self, said: [Line]) -> Bool {
  @spellings.keys() == debuts(said)
    and every name_key: Text { @prospect_of(name_key) == meant_by(said, name_key) }
}

// The line's name is known, and means the same prospect as its former one.
pub spec fn Names.have_taken(self, line: Line) -> Bool {
  @spellings.has(line.name_key)
    and if line.formerly is some(former) {
      @prospect_of(former.name_key) == @prospect_of(line.name_key)
    }
}

pub spec fn in_order(updates: [List<Line>]) -> [Line] {
  latest = updates.last() else return []
  in_order(updates[..updates.size - 1]) + latest
}

// The key of the prospect that a name means. A line with a "formerly" gives the former prospect
// every name of its own.
pub spec fn meant_by(said: [Line], name_key: Str) -> Str {
  last = said.last() else return name_key
  earlier = said[..said.size - 1]
  if last.formerly is some(former)
      and meant_by(earlier, name_key) == meant_by(earlier, last.name_key) {
    meant_by(earlier, former.name_key)
  } else {
    meant_by(earlier, name_key)
  }
}

// The key of each published name, in the order that they came up.
spec fn debuts(said: [Line]) -> [Text] {
  last = said.last() else return []
  with_key(debuts(said[..said.size - 1]), last.name_key)
}

spec fn with_key(keys: [Text], name_key: Text) -> [Text] {
  if keys.has(name_key) { keys } else { keys + [name_key] }
}

// A line's two names mean one prospect from then on.
pub proof fn lines_join_for_good(said: [Line], at: Int) {
  require 0 <= at < said.size
  claim if said[at].formerly is some(former) {
    meant_by(said, said[at].name_key) == meant_by(said, former.name_key)
  }

  if at < said.size - 1 { lines_join_for_good(said[..said.size - 1], at) }
}

// Nothing else joins names. Take any group of them. Unless some line links a name that's in it with
// one that isn't, no prospect has names of both kinds.
pub proof fn only_lines_join(said: [Line], group: [Text], name_key: Str) {
  require every line in said {
    if line.formerly is some(former) { group.has(line.name_key) == group.has(former.name_key) }
  }

  claim group.has(meant_by(said, name_key)) == group.has(name_key)

  if said.last() is some(last) {
    earlier = said[..said.size - 1]
    only_lines_join(earlier, group, name_key)
    only_lines_join(earlier, group, last.name_key)
    if last.formerly is some(former) { only_lines_join(earlier, group, former.name_key) }
  }
}

// Whatever is published later, a number that led to a prospect leads to the one that it has become.
pub proof fn numbers_still_lead_there(
  then: Names,
  today: Names,
  said: [Line],
  so_far: Int,
  number: Int,
) {
  require 0 <= so_far <= said.size and then.are_true_to(said[..so_far]) and today.are_true_to(said)
  claim if then.numbered(number) is some(name_key) {
    today.numbered(number) == today.prospect_of(name_key)
  }

  debuts_only_grow(said, so_far)
  if 1 <= number <= then.spellings.size {
    prove today.spellings.keys()[number - 1] == then.spellings.keys()[number - 1]
    names_never_part(
      said,
      so_far,
      then.spellings.key_at(number - 1),
      then.prospect_of(then.spellings.key_at(number - 1)),
    )
  }
}

// Every name that a prospect has had still means it.
pub proof fn names_never_part(said: [Line], so_far: Int, name_key: Str, other_name_key: Str) {
  require 0 <= so_far <= said.size
  require meant_by(said[..so_far], name_key) == meant_by(said[..so_far], other_name_key)
  claim meant_by(said, name_key) == meant_by(said, other_name_key)

  if so_far < said.size {
    names_never_part(said[..said.size - 1], so_far, name_key, other_name_key)
  }
}

proof fn debuts_only_grow(said: [Line], so_far: Int) {
  require 0 <= so_far <= said.size

  spec early = debuts(said[..so_far])
  claim debuts(said).size >= early.size and debuts(said)[..early.size] == early

  if so_far < said.size { debuts_only_grow(said[..said.size - 1], so_far) }
}

pub proof fn updates_only_add(updates: [List<Line>], so_far: Int) {
  require 0 <= so_far <= updates.size

  spec early = in_order(updates[..so_far])
  claim in_order(updates).size >= early.size and in_order(updates)[..early.size] == early

  if so_far < updates.size { updates_only_add(updates[..updates.size - 1], so_far) }
}
