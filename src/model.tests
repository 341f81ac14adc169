// Takes generated steps through the exports and through a plain model of the spec, and compares
// what each screen is sent. The model shares no code with the app.
import calls { Edit, Seen }
import server/backend { fake_user }
import server/saved_state
import ../share/marks { Mark, Standing }
import ../share/words { Name }
import ./companies
import ./drafts
import ./pins
import ./prospects
import ./publishing
import ./shown { Wording }
import ./state { Company, Seat, State }
import ./updates

// With so few of each, steps often name the same one.
type Lead = acme | birch | cole
type Adviser = ada | ben

type Step =
  | write(Lead, Mark)
  | change(Lead, to: Lead, mark: Mark)
  | remove(Lead)
  | pin(Adviser, Lead)
  | unpin(Adviser, Lead)
  | publish

// Each week ends with a line and a try at publishing, or little would ever vanish.
data Week { steps: List<Step>, lead: Lead, mark: Mark } where steps.size <= 5
type Weeks = List<Week> where it.size <= 10

type Said = List<(Lead, Mark)>
data Model { updates: List<Said> = [], draft: Said = [], pins: Map<Adviser, Lead> = Map() }

fn mark_in(said: Said, lead: Lead) -> Mark? { said.first_where(it => it.0 == lead).map(it => it.1) }

// The number of each update that mentions the lead, with its mark.
fn Model.history(self, lead: Lead) -> List<(Int, Mark)> {
  var found = List<(Int, Mark)>()
  for at, said in @updates {
    if mark_in(said, lead) is some(mark) { found.push((at + 1, mark)) }
  }

  found
}

fn Model.standing(self, lead: Lead) -> Standing? {
  (number, mark) = try @history(lead).last()
  if mark is :won { return :won }
  if mark is :lost { return :lost }
  if number == @updates.size { return :current }
  if number == @updates.size - 1 { return :quiet }
  if mark is :warmer { :vanished_warming } else { :vanished }
}

// The published leads, in the order that they came up.
fn Model.leads(self) -> List<Lead> {
  var found = List<Lead>()
  for said in @updates {
    for (lead, _) in said {
      if not found.has(lead) { found.push(lead) }
    }
  }

  found
}

// Returns false if the step is refused.
fn Model.follow(edit self, step: Step) -> Bool {
  match step {
    :write(lead, mark) if mark_in(@draft, lead) is none => @draft.push((lead, mark))
    :change(lead, to, mark) if to == lead or mark_in(@draft, to) is none => {
      at = @draft.find_where(it => it.0 == lead) else return false
      @draft[at] = (to, mark)
    }
    :remove(lead) if mark_in(@draft, lead) is not none => @draft.retain(it => it.0 != lead)
    :pin(adviser, lead) if @standing(lead) is some(:vanished | :vanished_warming) =>
      @pins[adviser] = lead
    :unpin(adviser, lead) if @pins.get(adviser) == lead => _ = @pins.swap_remove(adviser)
    :publish if @draft.size > 0 and @pins.all((_, lead) => mark_in(@draft, lead) is not none) => {
      @updates.push(replace(edit @draft, []))
      @pins = Map()
    }
    else => return false
  }

  true
}

fn names(leads: [Lead]) -> List<Text> { leads.map(lead => Text(lead.name)) }

fn wording(lead: Lead, mark: Mark?) -> Wording {
  Wording { name: Name(lead.name), mark: mark else :warmer, news: "Some news." }
}

// Makes the call that a page which is up to date would.
fn send(edit db: State, seen: Model, step: Step) {
  fay = fake_user("fay")
  match step {
    :write(lead, mark) => drafts.add_line(fay, edit db, "co", wording(lead, mark))
    :change(lead, to, mark) => {
      change = Edit.of(wording(lead, mark_in(seen.draft, lead)), wording(to, mark))
      _ = drafts.change_line(fay, edit db, "co", lead.name, change)
    }
    :remove(lead) =>
      drafts.remove_line(fay, edit db, "co", Seen.of(wording(lead, mark_in(seen.draft, lead))))
    :pin(adviser, lead) => {
      replacing = seen.pins.get(adviser).map(it => Text(it.name))
      pins.put(fake_user(adviser.name), edit db, "co", lead.name, replacing, "")
    }
    :unpin(adviser, lead) => pins.take_back(fake_user(adviser.name), edit db, "co", lead.name)
    :publish => {
      var tx = saved_state.fake_tx("fay", Moment.epoch())
      reviewed = Seen.of(drafts.desk(fay, db, "co").contents)
      publishing.publish(fay, Moment.epoch(), edit db, edit tx, "co", reviewed)
    }
  }
}

fn compare_prospects(db: State, model: Model) {
  (ada, leads) = (fake_user("ada"), model.leads())
  listed = prospects.list(ada, db, "co")
  expect listed.size == leads.size
  for at, lead in leads {
    (row, history) = (listed[at], model.history(lead))
    expect row.number == at + 1 and row.name == lead.name and model.standing(lead) == row.standing
    expect row.first_update == history[0].0 and history.last() == (row.last_update, row.mark)
    expect row.mentions == history.size
    entries = prospects.history(ada, db, "co", row.number).entries
    expect entries.map(it => (it.update, it.wording.mark)) == history
  }

  profile = companies.one(ada, db, "co")
  expect profile.latest == model.updates.size
  expect profile.vanished_warming
    == leads.count(it => model.standing(it) == some(:vanished_warming))
  expect profile.pinned.map(it => it.key) == names(leads.filter(it => model.pins.values().has(it)))
}

fn compare_desk(db: State, model: Model) {
  (desk, leads) = (drafts.desk(fake_user("fay"), db, "co"), model.leads())
  expect desk.contents.wordings == model.draft.map(((lead, mark)) => wording(lead, mark))
  expect desk.left_out.map(it => it.key)
    == names(leads.filter(it => mark_in(model.draft, it) is none))
  good = model.draft.filter(it => it.1 is :warmer | :won)
  expect desk.good_news.total == good.size
  expect desk.good_news.from_new_names == good.count(it => not leads.has(it.0))
}

fn compare_updates(db: State, model: Model) {
  for at, said in model.updates {
    lines = updates.one(fake_user("ada"), db, "co", at + 1)?.lines else []
    expect lines.map(it => it.wording) == said.map(((lead, mark)) => wording(lead, mark))
    for position, (lead, _) in said {
      previous = model.history(lead).last_where(it => it.0 <= at)
      expect lines[position].previous.map(it => (Int(it.update), it.mark)) == previous
      expect lines[position].is_new == (previous is none)
      expect lines[position].today?.standing == model.standing(lead)
    }
  }
}

// After these, Acme and Birch have vanished, and each is pinned.
const to_two_pins: List<Step> = [
  :write(:acme, :warmer), :write(:birch, :cooler), :publish,
  :write(:cole, :warmer), :publish, :write(:cole, :unchanged), :publish,
  :pin(:ada, :acme), :pin(:ben, :birch),
]

test "the exports agree with a plain model of the spec" (is_under_way: Bool, weeks: Weeks) {
  var db = State {}, model = Model {}
  db.companies.put("co", Company { name: "Tidewater", founder_id: "fay" })
  for adviser in Adviser.all {
    db.seats.put(("co", adviser.name), Seat { since: Moment.epoch() })
  }

  var steps: List<Step> = if is_under_way { to_two_pins } else { [] }
  for week in weeks {
    steps += week.steps + [:write(week.lead, week.mark), :publish]
  }

  for step in steps {
    var is_accepted = true
    send(edit db, model, step) catch _ { is_accepted = false }
    is_allowed = model.follow(step)
    expect is_accepted == is_allowed
    compare_prospects(db, model)
    compare_desk(db, model)
  }

  compare_updates(db, model)
}
