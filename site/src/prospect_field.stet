// A field for a prospect's name, which suggests the published ones.
import text_search
import widgets/combobox
import ../../share/words { Name }
import ../../src/shown { Summary }
import ./line_views { OtherNames }

const max_suggestions = 8

// `typed` is the field's text, and `known` are the prospects to suggest.
pub view ProspectField(label: Str, typed: Str, known: List<Summary>, on.pick: Name, ...input) {
  live matches = suggestions(known, typed)
  live list = combobox.choices(@matches, on.pick: on.pick(value.name))

  <div>
    <label>
      {label}
      <input
        autocomplete="off"
        role="combobox"
        aria-autocomplete="list"
        aria-expanded={@list.is_showing}
        aria-controls={@list.id}
        aria-activedescendant={@list.active_id}
        on.input={@list.start_over()}
        on.keydown={_ = @list.press(event)}
        on.blur={@list.close()}
        ...
      />
    </label>
    <combobox.Listbox list={@list}>
      view row(prospect) {
        <span class="suggestion">{prospect.name} <OtherNames names={prospect.other_names}/></span>
        <small class="muted">"{prospect.last.mark.name} in update {prospect.last.update}"</small>
      }
    </combobox.Listbox>
  </div>
}

// The first few prospects that have had a name with this text in it.
fn suggestions(known: [Summary], typed: Str) -> List<Summary> {
  matches = known.filter(prospect => {
    ([prospect.name] + prospect.other_names).any(name => text_search.contains(name, typed))
  })

  matches[..min(max_suggestions, matches.size)]
}
