// The first screen after signing in.
import ../../src/companies
import ./layout { Field, HomeLayout }

view HomeScreen() at "/" in HomeLayout {
  live mine = await Server.companies.mine()

  <h1>"Your companies"</h1>
  <ul class="companies">
    for company in @mine { <li class="card company"><h2>{company.name}</h2></li> }
  </ul>
  <form
    class="card"
    on.submit={
      _ = await Server.companies.start(form)
      form.reset()
    }
  >
    <Field label="Company name" name="name" required/>
    <button class="primary">"Start a company"</button>
  </form>
}
