// Ten weeks of a realistic company, for scenes that need a full screen, and for screenshots.
import server/scenarios { TestClient, wait }
import ../share/marks { Mark }
import ../share/words { Name, News }
import ./account { joined, signed_in }
import ./companies
import ./helpers { Team }

const weeks: List<List<(Name, Mark, News)>> = [
  [
    ("Halden Freight", :warmer, "Their COO sat through the whole demo and asked for pricing."),
    ("Marlow & Finch", :warmer, "Wants to trial us at two depots."),
    ("Port of Aldmouth", :unchanged, "Intro call done. Tenders open in the spring."),
  ],
  [
    (
      "Halden Freight",
      :warmer,
      "Verbal yes on a 40-truck pilot. This could be our anchor customer.",
    ),
    ("Marlow & Finch", :warmer, "The trial starts on Monday."),
    ("Kestrel Cold Chain", :warmer, "Came to us after a spoiled shipment."),
  ],
  [
    ("Marlow & Finch", :unchanged, "The trial is running, with light use so far."),
    ("Kestrel Cold Chain", :cooler, "Their IT team wants it on their own servers."),
    ("Port of Aldmouth", :unchanged, "Still waiting for the tender."),
    ("Brightwater Foods", :warmer, "Their head of logistics loved the delay alerts."),
  ],
  [
    ("Marlow & Finch", :warmer, "Both depots now use it daily."),
    ("Kestrel Cold Chain", :lost, "Renewed with their current vendor."),
    ("Brightwater Foods", :warmer, "The contract is with their legal team. Should sign next week."),
    ("Osprey Couriers", :warmer, "Small, but they move fast."),
  ],
  [
    ("Marlow & Finch", :won, "Signed for a year, at £18,000."),
    ("Osprey Couriers", :cooler, "They find the price steep."),
  ],
  [
    ("Norland Timber", :warmer, "Met at the expo. They have budget this quarter."),
    ("Vantage Pharma", :warmer, "Called it exactly what they've been looking for."),
    ("Calder Steel", :warmer, "Asked for a site visit."),
  ],
  [
    ("Calder Steel", :unchanged, "The site visit has been moved to next month."),
    ("Norland Timber", :unchanged, "Waiting for their finance director."),
  ],
  [
    ("Norland Timber", :warmer, "Finance has approved a pilot."),
    ("Juniper Markets", :warmer, "Sixty stores, and a real problem with late deliveries."),
    ("Calder Steel", :cooler, "Our contact has changed jobs."),
  ],
  [
    ("Juniper Markets", :warmer, "Second meeting, with the CFO in the room."),
    ("Tern Ferries", :warmer, "Asked for a proposal by Friday."),
    ("Ashby Brewing", :warmer, "Referred by Marlow & Finch."),
  ],
  [
    ("Norland Timber", :warmer, "The pilot is live on twelve trucks."),
    ("Tern Ferries", :unchanged, "Proposal sent. No answer yet."),
    ("Ashby Brewing", :cooler, "They've frozen spending until the autumn."),
    ("Meridian Air Cargo", :warmer, "Our biggest lead so far. Their VP wants a workshop."),
    ("Foxglove Florists", :won, "Signed up by card after one call."),
    ("Rowan Recycling", :warmer, "Inbound, and keen to start in June."),
  ],
]

// Returns the company and an adviser who hasn't used their pin. Another has pinned Halden Freight.
pub fn ten_weeks() -> (Team, TestClient) {
  id = joined("Maya").send(Server.companies.start("Tidewater"))
  for lines in weeks {
    wait(24h * 7)
    this_week = Team { id, founder: signed_in("Maya") }
    for (name, mark, news) in lines { this_week.write(name, mark, news) }
    this_week.publish([])
  }

  team = Team { id, founder: signed_in("Maya") }
  team.add_adviser("Tomas").send(team.pin("halden freight", "Did the pilot ever start?"))
  team.invite("ingrid")
  (team, team.add_adviser("Priya"))
}
