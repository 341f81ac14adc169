// The first screen after signing in: a person's invitations and companies.
import icons { Icon }
import locale
import router
import ../../src/companies { Profile }
import ../../src/invitations { Received }
import ./layout { Field, HomeLayout }

view HomeScreen() at "/" in HomeLayout {
  live mine = await Server.companies.mine()
  live received = await Server.invitations.received()

  <h1>"Your companies"</h1>
  for invitation in @received { <InvitationCard invitation={invitation}/> }
  if @mine.is_empty() and @received.is_empty() {
    <p class="muted first-visit">
      "If you're a founder, start your company below. If you're an adviser, ask the founder to invite the address that you joined with, and the invitation will appear here."
    </p>
  }
  if not @mine.is_empty() {
    <ul class="companies">
      for company in @mine { <CompanyCard company={company}/> }
    </ul>
  }
  <section>
    <h2>"Founding something?"</h2>
    <form
      class="inline-form short-form"
      on.submit={
        id = await Server.companies.start(form)
        router.push("/c/{id}")
      }
    >
      <Field label="Company name" name="name" required autocomplete="organization"/>
      <button class.primary={@mine.is_empty() and @received.is_empty()}>"Start a company"</button>
    </form>
  </section>
}

view InvitationCard(invitation: Received) {
  live id = invitation.company_id

  <div class="card row invitation">
    <Icon name={icons.mail}/>
    <p>"{invitation.founder} has invited you to advise " <strong>{invitation.company}</strong></p>
    <div class="row end">
      <button
        class="ghost"
        aria-label="Decline {invitation.company}"
        on.click={await Server.invitations.decline(@id)}
      >
        "Decline"
      </button>
      <button
        class="primary"
        aria-label="Accept {invitation.company}"
        on.click={await Server.invitations.accept(@id)}
      >
        "Accept"
      </button>
    </div>
  </div>
}

view CompanyCard(company: Profile) {
  <li class="card company">
    <h2><a href="/c/{company.id}">{company.name}</a></h2>
    <p class="muted">
      match company.role {
        :founder => "You're the founder"
        :adviser => "You advise {company.founder}"
      }
    </p>
    if company.published_at is some(moment) {
      <p>"Update {company.latest}, on {locale.moment_date(moment)}"</p>
    } else {
      <p>"No updates yet"</p>
    }
    <div class="row">
      if company.vanished_warming > 0 {
        <span class="badge standing-vanished_warming">
          "{company.vanished_warming} vanished while warming"
        </span>
      }
      if not company.pinned.is_empty() {
        <span class="badge primary">"{company.pinned.size} pinned"</span>
      }
    </div>
  </li>
}
