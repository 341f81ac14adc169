// The founder's last look at an update, before it's published for good.
import calls { Seen }
import locale
import router
import widgets/dialog
import widgets/toasts
import ../../src/drafts { Desk }
import ../../src/publishing
import ../../src/shown { ShownLine }
import ./line_views { GoodNewsNote, LineView }

// `desk` is a copy from when the review began. If the draft or its pins change after that, the
// server refuses, and doesn't publish what the founder hasn't read.
pub view ReviewDialog(company_id: Text, desk: Desk, has_begun_line: Bool, on.close) {
  live number = desk.contents.number
  live name_changes = desk.lines.filter_map(spell_out)
  live vanishing: List<Text> =
    desk.left_out.filter(it => it.standing is :quiet).map(it => Text(it.name))

  <dialog.Dialog class="review" aria-label="Review update {@number}" on.close={on.close()}>
    <form
      on.submit={
        // allow(unchecked-edit): `desk` is a copy, which no refresh changes.
        await Server.publishing.publish(company_id, Seen.of(desk.contents))
        toasts.show("Update {@number} is published.", kind: :success)
        router.push("/c/{company_id}")
      }
    >
      <h2 tabindex="-1" autofocus>"Update {@number}, as your advisers will read it"</h2>
      <GoodNewsNote good_news={desk.good_news}/>
      <ul class="lines">
        for line in desk.lines {
          <li><LineView company_id={company_id} number={@number} line={line}/></li>
        }
      </ul>
      if not @name_changes.is_empty() {
        <div class="alert warning name-changes">
          <div>
            for at, words in @name_changes key at { <p>{words}</p> }
            <p>
              <strong>
                "A “formerly” is for good. Your advisers will always see it, and a join can't be undone."
              </strong>
            </p>
          </div>
        </div>
      }
      if has_begun_line {
        <p class="alert warning">
          "You've begun a line that you haven't added to the draft, so it isn't in this update."
        </p>
      }
      if not @vanishing.is_empty() {
        <p class="alert warning">
          "With this update, {locale.list(@vanishing)} will have vanished."
        </p>
      }
      <p class="muted">"Once it's published, it can't be edited or taken down."</p>
      <footer>
        <button type="button" class="ghost" on.click={on.close()}>"Back to the draft"</button>
        <button class="primary">"Publish update {@number}"</button>
      </footer>
    </form>
  </dialog.Dialog>
}

fn spell_out(line: ShownLine) -> Text? {
  (name, formerly) = (line.wording.name, try line.wording.formerly)
  if not line.joined.is_empty() and line.today is some(other) {
    return "{formerly} and {other.name} will be joined as one prospect, called {name}."
  }

  "{formerly} will be renamed {name}."
}
