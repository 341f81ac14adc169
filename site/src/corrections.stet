// A correction to a line is kept on the device until it's saved or canceled. Stet's `drafts` does
// the keeping, and has nothing to do with the founder's draft. `number` is the update's to come.
import drafts as kept_forms
import ../../src/shown { ShownLine }

// Lists the corrections whose lines have gone.
pub view StrandedCorrections() { <kept_forms.UnsavedDrafts/> }

pub fn has_unsaved_correction(number: Int, line: ShownLine) -> Bool {
  kept_forms.exists(correction_name(number, line))
}

// What the editor keeps a correction under. The number keeps it out of the next update's line.
pub fn correction_name(number: Int, line: ShownLine) -> Text { "update {number}: {line.name_key}" }
