// A company's advisers. The founder invites and removes them here, and an adviser can leave.
import avatar { Avatar }
import calls { Seen }
import editing { Draft }
import locale
import router
import widgets/dialog
import widgets/toasts
import ../../src/advisers { Adviser, Invited }
import ../../src/companies { Profile }
import ../../src/invitations
import ./company_layout { CompanyLayout }
import ./layout { Field }

view AdvisersScreen(company_id: Text) at "/c/{company_id}/advisers" in CompanyLayout {
  live company = await Server.companies.one(company_id)
  live roster = await Server.advisers.roster(company_id)

  <title>"Advisers · {@company.name}"</title>
  <hgroup>
    <h1>"Advisers"</h1>
    <p>
      "They read all that {@company.founder} publishes, and can each pin one vanished prospect."
    </p>
  </hgroup>
  <div class="with-aside">
    if @roster.advisers.is_empty() and @roster.invited.is_empty() {
      <p class="empty">
        "Nobody is reading yet. Invite the people who ask you the hard questions."
      </p>
    } else {
      <ul class="list">
        for adviser in @roster.advisers { <AdviserRow company={@company} adviser={adviser}/> }
        for invited in @roster.invited { <InvitedRow company_id={company_id} invited={invited}/> }
      </ul>
    }
    if @company.role is :founder {
      <aside class="stack">
        <InviteForm company_id={company_id}/>
        <RenameForm company={@company}/>
      </aside>
    }
  </div>
}

view AdviserRow(company: Profile, adviser: Adviser) {
  action remove() {
    skip if running

    detail = "They'll no longer be able to read your updates."
    if await dialog.confirm(
      "Remove {adviser.name}?",
      detail,
      accept: "Remove",
      is_destructive: true,
    ) {
      await Server.advisers.remove(company.id, adviser.id)
    }
  }

  action leave() {
    skip if running

    detail = "You'd need a new invitation to read its updates again."
    if await dialog.confirm(
      "Leave {company.name}?",
      detail,
      accept: "Leave",
      is_destructive: true,
    ) {
      await Server.advisers.leave(company.id)
      router.push("/")
    }
  }

  <li class="adviser">
    <Avatar name={adviser.name}/>
    <div>
      <strong>{adviser.name}</strong>
      <small>
        if adviser.email is some(email) { "{email} · " }
        <span class="date">"Since {locale.moment_date(adviser.since)}"</span>
      </small>
    </div>
    if company.role is :founder {
      <button class="ghost small" aria-label="Remove {adviser.name}" on.click={remove()}>
        "Remove"
      </button>
    } else if adviser.is_me {
      <button class="ghost small" on.click={leave()}>"Stop advising"</button>
    }
  </li>
}

view InvitedRow(company_id: Text, invited: Invited) {
  address = invited.address

  <li class="invited">
    <Avatar name={address}/>
    <div>
      <strong>{address}</strong>
      <small>
        "Hasn't answered yet · "
        <span class="date">"Last sent {locale.moment_date(invited.sent_at)}"</span>
      </small>
    </div>
    <span class="buttons">
      <button
        class="ghost small"
        aria-label="Send again to {address}"
        on.click={
          // allow(unchecked-edit): once the row shows a newer date, a press needs no confirming.
          await Server.invitations.send_again(company_id, Seen.of(invited))
          toasts.show("Sent again to {address}.", kind: :success)
        }
      >
        "Send again"
      </button>
      <button
        class="ghost small"
        aria-label="Withdraw {address}"
        on.click={await Server.invitations.withdraw(company_id, address)}
      >
        "Withdraw"
      </button>
    </span>
  </li>
}

view InviteForm(company_id: Text) {
  <form
    class="card"
    on.submit={
      await Server.invitations.send(company_id, form)
      form.reset()
    }
  >
    <h2>"Invite an adviser"</h2>
    // With type="email", Chromium would refuse josé@, and turn faß.example into fass.example.
    <Field
      label="Their email"
      name="email"
      inputmode="email"
      required
      autocomplete="off"
      autocapitalize="none"
      spellcheck="false"
    />
    <p class="muted">
      "We'll email them. They'll see every update that you've published, and never a draft."
    </p>
    <button class="primary">"Invite"</button>
  </form>
}

view RenameForm(company: Profile) {
  var name = Draft.of(company.name)

  <form
    class="card inline-form"
    edits={edit @name}
    key={company.id}
    on.submit={
      await Server.companies.rename(company.id, form)
      toasts.show("The company has been renamed.", kind: :success)
    }
  >
    <Field label="Company name" value={edit @name} required/>
    <button>"Rename"</button>
  </form>
}
