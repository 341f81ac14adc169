// The form that adds a line to the draft.
import editing
import widgets/toasts
import ../../share/words { Name }
import ../../src/drafts
import ../../src/shown { Summary, Wording }
import ./line_fields { LineFields, LineFooter }
import ./typing_ahead { typing_ahead }

// `known` are the prospects to suggest. Setting `chosen` starts a line about that one. `is_begun`
// follows whether the form has text that hasn't been added.
pub view NewLineForm(
  company_id: Text,
  known: List<Summary>,
  edit chosen: Name?,
  edit is_begun: Bool,
) {
  var wording = editing.Draft<Wording>.blank()
  live typing = typing_ahead()
  live has_text = not (@wording.name.text().is_blank()
    and @wording.formerly.text().is_blank()
    and @wording.news.text().is_blank())

  task report_text {
    restart on @has_text

    @is_begun = @has_text
  }

  // A "Write" that's pressed during a save waits for the form to be cleared.
  task take_up_choice {
    run while not @typing.is_saving
    restart on @chosen

    @wording.name.set(@chosen else return)
    @chosen = none
  }

  fn add(line: Wording) {
    // The keys that are typed during the save are entered wherever the focus is when it ends. So
    // the focus has to move now, and never when the answer comes.
    Window.focus("new-line-name")
    await @typing.during(() => await Server.drafts.add_line(company_id, line)) catch error {
      if @chosen.take() is some(name) {
        toasts.show(
          "The line about {name} wasn't begun, since the one about {line.name} wasn't added.",
          kind: :warning,
          duration: 0s,
        )
      }

      fail error
    }
  }

  <form
    class="card"
    aria-label="New line"
    edits={edit @wording}
    key={company_id}
    on.submit={
      await add(form)
      form.reset()
    }
  >
    <LineFields id="new-line" wording={edit @wording} known={known}/>
    <LineFooter><button>"Add to the draft"</button></LineFooter>
  </form>
}

pub fn focus_on_news() { Window.focus("new-line-news") }
