// How an adviser places their pin, moves it or takes it back.
import icons { Icon }
import widgets/dialog
import ../../src/companies { Profile }
import ../../src/pins
import ../../src/shown { Summary }
import ./layout { Field }

// This draws nothing for a founder, or for a prospect that hasn't vanished.
pub view PinButton(company: Profile, prospect: Summary, is_compact: Bool = false) {
  live is_mine = prospect.asks.any(ask => ask.is_mine)
  live verb = if @is_mine { "Unpin" } else { "Pin" }
  var is_asking = false

  action take_back() {
    skip if running

    detail = "Any question that you asked goes with it."
    if await dialog.confirm("Take your pin off {prospect.name}?", detail, accept: "Take it off") {
      await Server.pins.take_back(company.id, prospect.key)
    }
  }

  if company.role is :adviser and prospect.standing.has_vanished {
    <button
      class="small"
      class.ghost={is_compact}
      class.icon={is_compact}
      class.mine={@is_mine}
      aria-label="{@verb} {prospect.name}"
      on.click={if @is_mine { take_back() } else { @is_asking = true }}
    >
      <Icon name={icons.pin}/>
      if not is_compact { {@verb} }
    </button>
  }
  if @is_asking {
    <PinDialog
      key={prospect.number}
      company={company}
      prospect={prospect}
      on.close={@is_asking = false}
    />
  }
}

view PinDialog(company: Profile, prospect: Summary, on.close) {
  // This isn't live, so that the server refuses if another screen places the pin meanwhile.
  var current = company.pinned.first_where(it => it.asks.any(ask => ask.is_mine))

  <dialog.Dialog aria-label="Pin a prospect" on.close={on.close()}>
    <form
      key={prospect.number}
      on.submit={
        await Server.pins.put(company.id, prospect.key, @current?.key, form)
        await on.close()
      }
    >
      <h2>"Whatever happened to {prospect.name}?"</h2>
      <p>"{company.founder} won't be able to publish the next update without mentioning them."</p>
      <Field label="Your question (optional)" name="question" autocomplete="off" autofocus/>
      <small class="muted">
        "The other advisers see it too, and it's published beside the answer."
      </small>
      if @current is some(current) and current.key != prospect.key {
        <p class="alert warning">"You have one pin, so this takes it off {current.name}."</p>
      }
      <footer>
        <button type="button" class="ghost" on.click={on.close()}>"Cancel"</button>
        <button class="primary">"Pin for the next update"</button>
      </footer>
    </form>
  </dialog.Dialog>
}
