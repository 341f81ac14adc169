// What the form for a new line and a line's editor share.
import editing
import ../../share/marks { Mark }
import ../../src/shown { Summary, Wording }
import ./mark_views { MarkDot }
import ./prospect_field { ProspectField }

// An `editing.Draft` is just what a form holds as it's typed. Elsewhere, a draft is the next
// update.
pub view LineFields(
  id: Literal,
  edit wording: editing.Draft<Wording>,
  known: List<Summary>,
  on.press_mark: Mark,
) {
  <div class="names">
    <ProspectField
      label="Prospect"
      id="{id}-name"
      value={edit @wording.name}
      required
      typed={@wording.name.text()}
      known={known}
      on.pick={@wording.name.set(value)}
    />
    <ProspectField
      label="Formerly (optional)"
      id="{id}-formerly"
      value={edit @wording.formerly}
      typed={@wording.formerly.text()}
      known={known}
      on.pick={@wording.formerly.set(value)}
    />
  </div>
  <fieldset name="mark" class="marks" aria-label="How it's going">
    for mark in Mark.all {
      <label class="mark-{mark.name}" on.pointerdown={on.press_mark(mark)}>
        <input
          type="radio"
          name="mark"
          class="sr-only"
          value={mark.name}
          checked={edit @wording.mark}
        />
        <MarkDot mark={mark}/>
        {mark.label}
      </label>
    }
  </fieldset>
  <div>
    <label>
      "What happened"
      <input id="{id}-news" value={edit @wording.news} required autocomplete="off"/>
    </label>
  </div>
}

pub view LineFooter(children: view()) { <footer>children()</footer> }
