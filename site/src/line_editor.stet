// The form that corrects a line of the draft.
import drafts as kept_forms
import editing
import widgets/toasts
import ../../share/marks { Mark }
import ../../src/drafts
import ../../src/shown { ShownLine, Summary }
import ./corrections { correction_name }
import ./line_fields { LineFields, LineFooter }

// `number` is the draft's.
pub view LineEditor(
  company_id: Text,
  number: Int,
  line: ShownLine,
  known: List<Summary>,
  on.close,
) {
  var wording = editing.Draft.of(line.wording)

  task take_focus { Window.focus("edited-line-news") }

  // A form that's being saved takes no entry. It quotes what's typed, but says nothing of a mark.
  fn warn_if_too_late(mark: Mark) {
    is_saving = Server.drafts.change_line.pending.any(it => it.args.prospect == line.name_key)
    if is_saving and @wording.mark.value() != mark {
      toasts.show(
        "{line.wording.name} wasn't marked {mark.name}, since the line was being saved.",
        kind: :warning,
        duration: 0s,
      )
    }
  }

  <form
    aria-label="Edit the line"
    edits={edit @wording}
    key={line.name_key}
    on.submit={
      await Server.drafts.change_line(company_id, line.name_key, form)
      await on.close()
    }
  >
    <LineFields
      id="edited-line"
      wording={edit @wording}
      known={known}
      on.press_mark={warn_if_too_late(value)}
    />
    <kept_forms.Autosave name={correction_name(number, line)}/>
    <LineFooter>
      <button
        type="button"
        class="ghost"
        on.click={
          form.reset()
          on.close()
        }
      >
        "Cancel"
      </button>
      <button>"Save"</button>
    </LineFooter>
  </form>
}
