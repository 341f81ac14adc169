// The example in README.md, step by step.
import test_tabs { BrowserTab, css, open_tab }
import server/scenarios
import ./account { join_by_form }
import ./helpers { add_line }
import ./main { play }

fn publish(tab: BrowserTab, number: Int) {
  tab.click("Review and publish")
  tab.click("Publish update {number}")
}

test "a prospect vanishes while warming, is pinned, holds up an update and is answered"
    with scenarios, test_tabs {
  set_time_limit(2m)
  play(() => {
    fay = open_tab("/")
    join_by_form(fay, "Fay", "fay@example.com")
    fay.type("Company name", "Tidewater")
    fay.click("Start a company")
    fay.click("Draft")
    add_line(fay, "Acme", "Warmer", "They loved the demo.")
    publish(fay, 1)
    for number in 2..=3 {
      fay.click("Draft")
      add_line(fay, "Birch", "Unchanged", "Still talking.")
      publish(fay, number)
    }

    expect fay.texts(css(".missing :is(h2, h3, small)"))
      == ["Whatever happened to them?", "Acme", "Update 1, then nothing for 2 updates"]

    fay.click("Advisers")
    fay.type("Their email", "ada@example.com")
    fay.click("Invite")
    ada = open_tab("/", browser: "private")
    join_by_form(ada, "Ada", "ada@example.com")
    ada.click("Accept Tidewater")
    ada.click("Tidewater")
    ada.click(css(".missing button", text: "Pin"))
    ada.type("Your question (optional)", "Did they ever reply?")
    ada.click("Pin for the next update")

    fay.click(css("nav a[href$='/draft']"))
    add_line(fay, "Birch", "Won", "They signed.")
    expect fay.is_disabled("Review and publish")
    expect fay.is_visible("You can't publish until you say what happened to Acme.")

    fay.click("Write about Acme")
    add_line(fay, mark: "Lost", news: "They chose a rival.")
    publish(fay, 4)
    expect fay.texts(css(".update :is(h3, .ask, .news)"))
      == ["Birch", "They signed.", "Acme", "Ada asked: Did they ever reply?", "They chose a rival."]
    expect fay.count(css(".missing, .pinned")) == 0
  })
}
