// The forms that add a line to the draft, and edit one.
import drafts as kept
import editing { Draft }
import text_search
import widgets/combobox
import widgets/toasts
import ../../share/marks { Mark }
import ../../share/words { Name }
import ../../src/drafts
import ../../src/shown { ShownLine, Summary, Wording }
import ./line_views { OtherNames }
import ./mark_views { MarkDot }

// `known` are the prospects to suggest. Setting `chosen` starts a line about that one. `is_begun`
// follows whether the form has text that hasn't been added.
//
// The form holds the keys that are typed while it's being sent, and then enters them wherever the
// focus is. So the focus has to move at each press, and never when the answer comes.
pub view NewLineForm(
  company_id: Text,
  known: List<Summary>,
  edit chosen: Name?,
  edit is_begun: Bool,
) {
  var wording = Draft<Wording>.blank()
  var is_adding = false
  live has_text = not (@wording.name.text().is_blank()
    and @wording.formerly.text().is_blank()
    and @wording.news.text().is_blank())

  task report_text {
    restart on @has_text

    @is_begun = @has_text
  }

  task take_up_choice {
    run while not @is_adding
    restart on @chosen

    @wording.name.set(@chosen else return)
    @chosen = none
  }

  task notice_input {
    run while @is_adding

    loop {
      _ = await Window.wait_for_input(false)
      typing_ahead()
    }
  }

  // This runs until the founder pauses in what they've begun during a save.
  action typing_ahead() {
    restart if running

    await sleep(1500ms)
  }

  fn add(line: Wording) {
    @is_adding = true
    on_exit(() => @is_adding = false)
    Window.focus("new-line-name")
    await Server.drafts.add_line(company_id, line) catch error {
      // Otherwise the rest of a sentence that's meant for the next line would go into this one.
      await until not typing_ahead.running
      if @chosen.take() is some(name) {
        toasts.show(
          "The line about {name} wasn't begun, since the one about {line.name} wasn't added.",
          kind: :warning,
          duration: 0s,
        )
      }

      fail error
    }
  }

  <form
    class="card"
    aria-label="New line"
    edits={edit @wording}
    key={company_id}
    on.submit={
      await add(form)
      form.reset()
    }
  >
    <LineFields id="new-line" wording={edit @wording} known={known}/>
    <footer><button>"Add to the draft"</button></footer>
  </form>
}

pub fn focus_on_news() { Window.focus("new-line-news") }

// A correction is kept on the device until it's saved or canceled. `number` is the draft's.
pub view LineEditor(
  company_id: Text,
  number: Int,
  line: ShownLine,
  known: List<Summary>,
  on.close,
) {
  var wording = Draft.of(line.wording)

  task take_focus { Window.focus("edited-line-news") }

  // A form that's being saved takes no entry. It quotes what's typed, but says nothing of a mark.
  fn warn_if_too_late(mark: Mark) {
    is_saving = Server.drafts.change_line.pending.any(it => it.args.prospect == line.name_key)
    if is_saving and @wording.mark.value() != mark {
      toasts.show(
        "{line.wording.name} wasn't marked {mark.name}, since the line was being saved.",
        kind: :warning,
        duration: 0s,
      )
    }
  }

  <form
    aria-label="Edit the line"
    edits={edit @wording}
    key={line.name_key}
    on.submit={
      await Server.drafts.change_line(company_id, line.name_key, form)
      await on.close()
    }
  >
    <LineFields
      id="edited-line"
      wording={edit @wording}
      known={known}
      on.press_mark={warn_if_too_late(value)}
    />
    <kept.Autosave name={correction_name(number, line)}/>
    <footer>
      <button
        type="button"
        class="ghost"
        on.click={
          form.reset()
          on.close()
        }
      >
        "Cancel"
      </button>
      <button>"Save"</button>
    </footer>
  </form>
}

// The number keeps a correction to one update's line out of the next one's.
fn correction_name(number: Int, line: ShownLine) -> Text { "update {number}: {line.name_key}" }

pub fn has_unsaved_correction(number: Int, line: ShownLine) -> Bool {
  kept.exists(correction_name(number, line))
}

view LineFields(
  id: Literal,
  edit wording: Draft<Wording>,
  known: List<Summary>,
  on.press_mark: Mark,
) {
  live for_name = suggestions(known, @wording.name.text())
  live for_formerly = suggestions(known, @wording.formerly.text())
  live name_list = combobox.choices(@for_name, on.pick: @wording.name.set(value.name))
  live formerly_list = combobox.choices(@for_formerly, on.pick: @wording.formerly.set(value.name))

  <div class="names">
    <div>
      <label>
        "Prospect"
        <SuggestingInput id="{id}-name" value={edit @wording.name} required list={@name_list}/>
      </label>
      <Suggestions list={@name_list}/>
    </div>
    <div>
      <label>
        "Formerly (optional)"
        <SuggestingInput id="{id}-formerly" value={edit @wording.formerly} list={@formerly_list}/>
      </label>
      <Suggestions list={@formerly_list}/>
    </div>
  </div>
  <fieldset name="mark" class="marks" aria-label="How it's going">
    for mark in Mark.all {
      <label class="mark-{mark.name}" on.pointerdown={on.press_mark(mark)}>
        <input
          type="radio"
          name="mark"
          class="sr-only"
          value={mark.name}
          checked={edit @wording.mark}
        />
        <MarkDot mark={mark}/>
        {mark.label}
      </label>
    }
  </fieldset>
  <div>
    <label>
      "What happened"
      <input id="{id}-news" value={edit @wording.news} required autocomplete="off"/>
    </label>
  </div>
}

// The first few prospects that have had a name with this text in it.
fn suggestions(known: [Summary], typed: Str) -> List<Summary> {
  matches = known.filter(prospect => {
    ([prospect.name] + prospect.other_names).any(name => text_search.contains(name, typed))
  })

  matches[..min(8, matches.size)]
}

view SuggestingInput(list: combobox.choices<Summary>, ...input) {
  <input
    autocomplete="off"
    role="combobox"
    aria-autocomplete="list"
    aria-expanded={list.is_showing}
    aria-controls={list.id}
    aria-activedescendant={list.active_id}
    on.input={list.start_over()}
    on.keydown={_ = list.press(event)}
    on.blur={list.close()}
    ...
  />
}

view Suggestions(list: combobox.choices<Summary>) {
  <combobox.Listbox list={list}>
    view row(prospect) {
      <span class="suggestion">{prospect.name} <OtherNames names={prospect.other_names}/></span>
      <small class="muted">"{prospect.last.mark.name} in update {prospect.last.update}"</small>
    }
  </combobox.Listbox>
}
