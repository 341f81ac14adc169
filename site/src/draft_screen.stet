// Where the founder writes the next update.
import calls { Edit, Seen }
import icons { Icon }
import locale
import widgets/toasts
import ../../share/words { Name }
import ../../src/drafts { Desk }
import ../../src/shown { ShownLine, Summary, Wording }
import ./company_layout { CompanyLayout }
import ./corrections { StrandedCorrections, has_unsaved_correction }
import ./left_out { LeftOut }
import ./line_editor { LineEditor }
import ./line_views { LineView }
import ./new_line_form { NewLineForm, focus_on_news }
import ./review_dialog { ReviewDialog }

view DraftScreen(company_id: Text) at "/c/{company_id}/draft" in CompanyLayout {
  live desk = await Server.drafts.desk(company_id)
  live unanswered: List<Text> =
    @desk.left_out.filter(it => not it.asks.is_empty()).map(it => Text(it.name))
  var chosen: Name? = none
  var reviewing: Desk? = none
  var has_begun_line = false

  // While a line is being edited, nothing else may close its editor or publish the old wording.
  // Coming back to the screen opens an editor that was left with a correction in it.
  var editing: Text? =
    @desk.lines.first_where(line => has_unsaved_correction(@desk.contents.number, line))?.name_key
  live edited = @desk.lines.first_where(line => @editing == line.name_key)

  // Another screen may have removed or published the line.
  task forget_missing_line {
    run while @editing is not none and @edited is none

    @editing = none
  }

  <title>"Draft of update {@desk.contents.number}"</title>
  <header>
    <hgroup>
      <h1>"Draft of update {@desk.contents.number}"</h1>
      if @edited is some(line) {
        <p>"Save or cancel your change to {line.wording.name} before you publish."</p>
      } else {
        <p>"Only you can see this until you publish it."</p>
      }
    </hgroup>
    <button
      class="primary"
      disabled={@desk.lines.is_empty() or not @unanswered.is_empty() or @edited is not none}
      on.click={@reviewing = @desk}
    >
      "Review and publish"
    </button>
  </header>
  if @reviewing is some(reviewed) {
    <ReviewDialog
      company_id={company_id}
      desk={reviewed}
      has_begun_line={@has_begun_line}
      on.close={@reviewing = none}
    />
  }
  <div class="with-aside">
    <div class="stack">
      if not @unanswered.is_empty() {
        <p class="alert primary" role="status">
          <Icon name={icons.pin}/>
          "You can't publish until you say what happened to {locale.list(@unanswered)}."
        </p>
      }
      <StrandedCorrections/>
      <NewLineForm
        company_id={company_id}
        known={@desk.left_out}
        chosen={edit @chosen}
        is_begun={edit @has_begun_line}
      />
      <DraftLines company_id={company_id} desk={@desk} editing={edit @editing}/>
    </div>
    <LeftOut
      prospects={@desk.left_out}
      on.choose={
        @chosen = value
        focus_on_news()
      }
    />
  </div>
}

view DraftLines(company_id: Text, desk: Desk, edit editing: Text?) {
  if desk.lines.is_empty() {
    <p class="empty">"Write one short line for each prospect, and mark which way it moved."</p>
  }
  <ul class="lines draft-lines" tabindex="-1">
    for line in desk.lines {
      <li tabindex="-1">
        if @editing == line.name_key {
          <LineEditor
            company_id={company_id}
            number={desk.contents.number}
            line={line}
            known={choices_for(desk, line)}
            on.close={@editing = none}
          />
        } else {
          <LineView company_id={company_id} number={desk.contents.number} line={line}>
            if line.previous is some(previous) and line.joined.all(it => it.last != previous) {
              <small class="muted">
                "{previous.mark.label} in update {previous.update}: “{previous.news}”"
              </small>
            }
            if desk.offers.get(line.name_key) is some(names) and not names.is_empty() {
              <Offers company_id={company_id} line={line} names={names}/>
            }
          </LineView>
          <LineButtons
            company_id={company_id}
            line={line}
            can_edit={@editing is none}
            on.edit={@editing = line.name_key}
          />
        }
      </li>
    }
  </ul>
}

// The prospects that no other line is about.
fn choices_for(desk: Desk, line: ShownLine) -> List<Summary> {
  own = desk.mentioned.filter(it => line.today?.key == it.key or line.wording.formerly == it.name)
  desk.left_out + own
}

// `names` are the published prospects that the line's new name may be a slip for.
view Offers(company_id: Text, line: ShownLine, names: List<Name>) {
  <div class="row offers">
    <small class="muted">"Did you mean"</small>
    for name in names {
      <button
        class="small"
        aria-label="Change {line.wording.name} to {name}"
        on.click={
          change = Edit.of(line.wording, Wording { ..line.wording, name })
          _ = await Server.drafts.change_line(company_id, line.name_key, change)
        }
      >
        "{name}?"
      </button>
    }
  </div>
}

view LineButtons(company_id: Text, line: ShownLine, can_edit: Bool, on.edit) {
  live name = line.wording.name
  live decision = calls.deciding_on(line.wording)

  <div class="buttons">
    <button
      class="ghost icon"
      aria-label="Edit {@name}"
      disabled={not can_edit}
      on.click={on.edit()}
    >
      <Icon name={icons.pencil}/>
    </button>
    <button
      class="ghost icon"
      aria-label="Remove {@name}"
      on.click={remove_line(company_id, @decision.seen)}
    >
      <Icon name={icons.trash}/>
    </button>
  </div>
}

// This is outside the views, since its Undo has to outlast the line's row.
action remove_line(company_id: Text, seen: Seen<Wording>) {
  overlap if running

  await Server.drafts.remove_line(company_id, seen)
  if await toasts.show_with_button("Removed the line about {seen.value.name}.", "Undo") {
    await Server.drafts.add_line(company_id, seen.value)
  }
}
