// Takes generated steps through the exports and through a plain model of the spec, and compares
// what each screen is sent. The model shares no code with the app.
import calls { Edit, Seen }
import server/backend { fake_user }
import server/saved_state
import ../share/marks { Mark, Standing }
import ../share/words { Name }
import ./chart
import ./companies
import ./drafts
import ./pins
import ./prospects
import ./publishing
import ./shown { ShownLine, Wording }
import ./state { Company, Seat, State }
import ./story { GoodNews }
import ./updates

// With so few of each, steps often name the same one. A lead is a name, with two spellings.
type Lead = acme | birch | cole | dune
type Adviser = ada | ben

data Spelling { lead: Lead, is_in_capitals: Bool = false }
data Saying { name: Spelling, mark: Mark, formerly: Spelling? = none }

type Step =
  | write(Saying)
  | change(Lead, to: Saying)
  | remove(Lead)
  | pin(Adviser, Lead)
  | unpin(Adviser, Lead)
  | publish

// Each week ends with a line and a try at publishing, or little would ever vanish.
data Week { steps: List<Step>, lead: Lead, mark: Mark } where steps.size <= 5
type Weeks = List<Week> where it.size <= 10

type Said = List<Saying>

// `answered` has the pins that each update answered.
data Model {
  updates: List<Said> = [],
  answered: List<List<Lead>> = [],
  draft: Said = [],
  pins: Map<Adviser, Lead> = Map(),
}

fn plain(lead: Lead, mark: Mark) -> Saying { Saying { name: Spelling { lead }, mark } }

fn Saying.leads(self) -> List<Lead> { [@name.lead, @formerly?.lead else @name.lead] }

fn Model.sayings(self) -> Said { @updates.flat_map(said => said) }

// The leads that published lines link to this one, in any number of steps.
fn Model.kin(self, lead: Lead) -> List<Lead> {
  var found: List<Lead> = [lead]
  for _ in Lead.all {
    for said in @updates {
      for saying in said {
        if saying.formerly is not none and saying.leads().any(it => found.has(it)) {
          found += saying.leads()
        }
      }
    }
  }

  Lead.all.filter(it => found.has(it))
}

fn Model.line_in(self, said: Said, lead: Lead) -> Saying? {
  kin = @kin(lead)
  said.first_where(saying => saying.leads().any(it => kin.has(it)))
}

// The number of each update that mentions the lead's prospect, with its line.
fn Model.history(self, lead: Lead) -> List<(Int, Saying)> {
  var found = List<(Int, Saying)>()
  kin = @kin(lead)
  for at, said in @updates {
    for saying in said {
      if kin.has(saying.name.lead) { found.push((at + 1, saying)) }
    }
  }

  found
}

fn Model.name(self, lead: Lead) -> Spelling? {
  history = @history(lead)
  history.last_where(it => it.1.formerly is not none).map(it => it.1.name)
    else try history.first().map(it => it.1.name)
}

fn Model.standing(self, lead: Lead) -> Standing? {
  (number, saying) = try @history(lead).last()
  if saying.mark is :won { return :won }
  if saying.mark is :lost { return :lost }
  if number == @updates.size { return :current }
  if number == @updates.size - 1 { return :quiet }
  if saying.mark is :warmer { :vanished_warming } else { :vanished }
}

// The first lead of each published prospect, in the order that they came up.
fn Model.leads(self) -> List<Lead> {
  var found = List<Lead>()
  for saying in @sayings() {
    if not @kin(saying.name.lead).any(it => found.has(it)) { found.push(saying.name.lead) }
  }

  found
}

// The line that the draft takes for what's typed, or none if it's refused.
fn Model.taken(self, typed: Saying, others: Said) -> Saying? {
  if typed.leads().any(lead => @line_in(others, lead) is not none) { return none }
  lead = typed.name.lead
  former = typed.formerly?.lead else return Saying { ..typed, name: @name(lead) else typed.name }
  formerly = try @name(former)
  is_refused = if @kin(lead).has(former) {
    formerly == typed.name
  } else {
    @updates.any(said => @line_in(said, lead) is not none and @line_in(said, former) is not none)
  }

  if is_refused { none } else { Saying { ..typed, formerly } }
}

fn Model.drafted(self, lead: Lead) -> Saying? { @draft.first_where(it => it.name.lead == lead) }

// Returns false if the step is refused.
fn Model.follow(edit self, step: Step) -> Bool {
  match step {
    :write(typed) => @draft.push(@taken(typed, @draft) else return false)
    :change(lead, to) => {
      at = @draft.find_where(it => it.name.lead == lead) else return false
      @draft[at] = @taken(to, @draft.filter(it => it.name.lead != lead)) else return false
    }
    :remove(lead) if @drafted(lead) is not none => @draft.retain(it => it.name.lead != lead)
    :pin(adviser, lead) if @standing(lead) is some(:vanished | :vanished_warming) =>
      @pins[adviser] = lead
    :unpin(adviser, lead) if @pins.get(adviser) is some(pinned) and @kin(lead).has(pinned) =>
      _ = @pins.swap_remove(adviser)
    :publish if @draft.size > 0 and @pins.all((_, lead) => @line_in(@draft, lead) is not none) => {
      @updates.push(replace(edit @draft, []))
      @answered.push(replace(edit @pins, Map()).values())
    }
    else => return false
  }

  true
}

fn Spelling.text(self) -> Name {
  Name(if @is_in_capitals { @lead.name.upper_ascii() } else { @lead.name })
}

fn Model.names(self, leads: [Lead]) -> List<Name> { leads.filter_map(lead => @name(lead)?.text()) }

fn Saying.wording(self) -> Wording {
  Wording { name: @name.text(), mark: @mark, news: "Some news.", formerly: @formerly?.text() }
}

fn Model.wording(self, lead: Lead) -> Wording {
  (@drafted(lead) else plain(lead, :warmer)).wording()
}

// The key that the page has for the lead's prospect.
fn page_key(db: State, seen: Model, lead: Lead) -> Text {
  trails = chart.around(fake_user("ada"), db, "co", none).trails
  trails.first_where(it => seen.name(lead)?.text() == it.prospect.name)?.prospect.key else lead.name
}

// Makes the call that a page which is up to date would.
fn send(edit db: State, seen: Model, step: Step) {
  fay = fake_user("fay")
  match step {
    :write(typed) => drafts.add_line(fay, edit db, "co", typed.wording())
    :change(lead, to) => _ =
      drafts.change_line(fay, edit db, "co", lead.name, Edit.of(seen.wording(lead), to.wording()))
    :remove(lead) => drafts.remove_line(fay, edit db, "co", Seen.of(seen.wording(lead)))
    :pin(adviser, lead) => {
      replacing = seen.pins.get(adviser).map(it => page_key(db, seen, it))
      pins.put(fake_user(adviser.name), edit db, "co", lead.name, replacing, "")
    }
    :unpin(adviser, lead) => {
      key = page_key(db, seen, lead)
      pins.take_back(fake_user(adviser.name), edit db, "co", key)
    }
    :publish => {
      var tx = saved_state.fake_tx("fay", Moment.epoch())
      reviewed = Seen.of(drafts.desk(fay, db, "co").contents)
      publishing.publish(fay, Moment.epoch(), edit db, edit tx, "co", reviewed)
    }
  }
}

// `links` has each number that a prospect's page has had, with one of its leads.
fn compare_prospects(db: State, model: Model, edit links: Map<Int, Lead>) {
  (ada, leads) = (fake_user("ada"), model.leads())
  listed = prospects.list(ada, db, "co")
  expect listed.map(row => row.name) == model.names(leads).map(name => Text(name))
  for at, lead in leads {
    (row, history) = (listed[at], model.history(lead))
    expect model.standing(lead) == row.standing and row.mentions == history.size
    expect row.first_update == history[0].0
    expect history.last().map(it => (it.0, it.1.mark)) == (row.last_update, row.mark)
    others = model.kin(lead).filter(it => model.name(lead)?.lead != it).map(it => it.name)
    expect row.other_names.lower_ascii().replace(",", "").words().list().sorted() == others
    _ = links.get_or_insert(row.number, lead)
    expect model.kin(lead).has(links[row.number])
  }

  if model.sayings().all(it => it.formerly is none) {
    expect listed.map(row => row.number) == List.filled_by(leads.size, at => at + 1)
  }

  for number, lead in links {
    kin = model.kin(lead)
    expect prospects.history(ada, db, "co", number).entries
        .map(it => (it.update, it.wording, it.asks.size))
      == model.history(lead).map(((update, saying)) => {
        (update, saying.wording(), model.answered[update - 1].count(it => kin.has(it)))
      })
  }

  profile = companies.one(ada, db, "co")
  expect profile.latest == model.updates.size
  expect profile.vanished_warming
    == leads.count(it => model.standing(it) == some(:vanished_warming))
  expect profile.pinned.map(it => it.name)
    == model.names(leads.filter(lead => model.pins.any((_, it) => model.kin(lead).has(it))))
}

// Compares what's shown of the update at this position, which has these lines and good news.
fn compare_lines(model: Model, at: Int, lines: [ShownLine], good_news: GoodNews) {
  (said, before) = (model.updates[at], Model { updates: model.updates[..at] })
  expect lines.map(it => it.wording) == said.map(it => it.wording())
  for position, saying in said {
    (line, lead) = (lines[position], saying.name.lead)
    previous = model.history(lead).last_where(it => it.0 <= at)
    expect line.previous.map(it => (Int(it.update), it.mark))
      == previous.map(it => (it.0, it.1.mark))
    expect line.is_new == (previous is none)
    expect line.asks.size == model.answered[at].count(it => model.kin(lead).has(it))

    // A join quotes each of its prospects, unless that was called what the line is.
    former = saying.formerly?.lead else lead
    is_join = before.name(lead) is not none and not before.kin(lead).has(former)
    quoted = [former, lead].filter(it => is_join and before.name(it)?.lead != lead)
    expect line.joined.map(it => it.name) == before.names(quoted)
    expect line.joined.map(it => (Int(it.last.update), it.last.mark))
      == quoted.filter_map(it => before.history(it).last()).map(it => (it.0, it.1.mark))
  }

  good = said.filter(it => it.mark is :warmer | :won)
  expect good_news.total == good.size
  expect good_news.from_new_names == good.count(it => model.history(it.name.lead)[0].0 == at + 1)
}

fn compare_desk(db: State, model: Model) {
  desk = drafts.desk(fake_user("fay"), db, "co")
  expect desk.contents.wordings == model.draft.map(it => it.wording())
  expect desk.left_out.map(it => it.name)
    == model.names(model.leads().filter(it => model.line_in(model.draft, it) is none))

  // The draft is shown as it will be once it's published.
  var published = copy model
  published.updates.push(model.draft)
  published.answered.push(model.pins.values())
  compare_lines(published, model.updates.size, desk.lines, desk.good_news)
}

fn compare_updates(db: State, model: Model) {
  for at, said in model.updates {
    sent = updates.one(fake_user("ada"), db, "co", at + 1) else panic("it has been published")
    compare_lines(model, at, sent.lines, sent.good_news)
    for position, saying in said {
      (today, lead) = (sent.lines[position].today, saying.name.lead)
      expect today?.standing == model.standing(lead) and today?.name == model.name(lead)?.text()
      expect said.count(it => model.kin(lead).has(it.name.lead)) == 1
    }
  }
}

// After these, Acme and Birch have vanished, and each is pinned.
const to_two_pins: List<Step> = [
  :write(plain(:acme, :warmer)), :write(plain(:birch, :cooler)), :publish,
  :write(plain(:cole, :warmer)), :publish, :write(plain(:cole, :unchanged)), :publish,
  :pin(:ada, :acme), :pin(:ben, :birch),
]

test "the exports agree with a plain model of the spec" (is_under_way: Bool, weeks: Weeks) {
  var steps: List<Step> = if is_under_way { to_two_pins } else { [] }
  for week in weeks {
    steps += week.steps + [:write(plain(week.lead, week.mark)), :publish]
  }

  compare(steps)
}

// Generated steps seldom join twice. Here Cole can be joined to Acme or to Birch, but not to both.
test "they agree on every two lines with a former name, in one update or in two" {
  set_time_limit(2m)
  first = renaming(each(Lead.all), each(Lead.all))
  second = renaming(each(Lead.all), each(Lead.all))
  unpinning: List<Step> = [:unpin(:ada, :acme), :unpin(:ben, :birch)]
  between: List<Step> = each([], unpinning, unpinning + [:publish])
  compare(to_two_pins + [first] + between + [second, :publish])
}

fn renaming(lead: Lead, former: Lead) -> Step {
  name = Spelling { lead, is_in_capitals: true }
  :write(Saying { name, mark: :won, formerly: Spelling { lead: former } })
}

fn compare(steps: [Step]) {
  var db = State {}, model = Model {}, links = Map<Int, Lead>()
  db.companies.put("co", Company { name: "Tidewater", founder_id: "fay" })
  for adviser in Adviser.all {
    db.seats.put(("co", adviser.name), Seat { since: Moment.epoch() })
  }

  for step in steps {
    var is_accepted = true
    send(edit db, model, step) catch _ { is_accepted = false }
    is_allowed = model.follow(step)
    expect is_accepted == is_allowed
    compare_prospects(db, model, edit links)
    compare_desk(db, model)
  }

  compare_updates(db, model)
}
