// The frame around a company's screens.
import icons { Icon }
import router
import ../../src/account
import ../../src/companies
import ./layout { Layout, Shell }

pub view CompanyLayout(company_id: Text, children: view()) at "/c/{company_id}" in Layout {
  live name = await Server.account.my_name()
  live company = await Server.companies.one(company_id)
  live section = router.segments().get(2) else "updates"

  <title>{@company.name}</title>
  <Shell user_name={@name}>
    view bar() {
      <a class="brand" href="/" aria-label="{@company.name}: go to your companies">
        <Icon name={icons.circle_dashed}/>
        <span>{@company.name}</span>
      </a>
      <nav>
        <a href="/c/{company_id}" aria-current={if @section == "updates" { "page" }}>
          <Icon name={icons.newspaper}/>
          "Updates"
        </a>
        <a href="/c/{company_id}/prospects" aria-current={if @section == "prospects" { "page" }}>
          <Icon name={icons.list}/>
          "Prospects"
        </a>
        if @company.role is :founder {
          <a href="/c/{company_id}/draft" aria-current={if @section == "draft" { "page" }}>
            <Icon name={icons.pen_line}/>
            "Draft"
            if not @company.pinned.is_empty() {
              <span class="badge wide-only">"{@company.pinned.size} pinned"</span>
            }
          </a>
        }
        <a href="/c/{company_id}/advisers" aria-current={if @section == "advisers" { "page" }}>
          <Icon name={icons.users}/>
          "Advisers"
        </a>
      </nav>
    }
    children()
  </Shell>
}
