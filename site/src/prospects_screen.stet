// Every prospect, in a table to search, filter and sort.
import extra/data_table { DataTable, FilterOption }
import ../../share/marks { Standing }
import ../../src/prospects
import ./company_layout { CompanyLayout }
import ./mark_views { MarkWord, StandingBadge }

view ProspectsScreen(company_id: Text) at "/c/{company_id}/prospects" in CompanyLayout {
  live rows = await Server.prospects.list(company_id)
  live standings = Standing.all.map(it => FilterOption { value: it.name, label: it.label })
  live columns = [
    data_table.column("name", "Prospect", cell_class: "wrap", also_shows: ["other_names"]),
    data_table.column("standing", "Standing", options: @standings, cell_class: "card-top"),
    data_table.column("news", "Last word", sortable: false, cell_class: "wrap", also_shows: [
      "mark",
    ]),
    data_table.column("first_update", "First update", cell_class: "wide-only"),
    data_table.column("last_update", "Last update"),
    data_table.column("mentions", "Mentions", cell_class: "wide-only"),
  ]
  live table =
    data_table.table(@rows, row => "{row.number}", @columns, default_sort: "standing,name")

  <title>"Prospects"</title>
  <hgroup>
    <h1>"Prospects"</h1>
    <p>"Everyone who has been in a published update, and the last that was said of them."</p>
  </hgroup>
  <DataTable table={@table} label="Prospects" empty="Nobody has been mentioned yet.">
    view cell(row, field) {
      match field {
        "name" => <div>
          <a class="row-link" href="/c/{company_id}/prospects/{row.number}">{row.name}</a>
          if not row.other_names.is_empty() {
            <small class="also">"Also called {row.other_names}"</small>
          }
        </div>
        "standing" => <StandingBadge standing={row.standing}/>
        "news" => <span><MarkWord mark={row.mark}/> " {row.news}"</span>
        else => "{@table.cell_text(row, field)}"
      }
    }
  </DataTable>
}
