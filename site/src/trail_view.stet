// One prospect's path across the chart. A solid line joins its mentions, and a dashed one trails
// off after the last, unless it was won or lost.
import ../../src/chart { Trail }
import ./mark_views { MarkDot }

type Stroke = blank | solid | dashed

// What's drawn from this update's column to the next one's.
fn stroke_after(trail: Trail, number: Int) -> Stroke {
  if number < trail.first_update { return :blank }
  if number < trail.prospect.last.update { return :solid }
  is_silent = number < latest_update(trail) and trail.prospect.standing is not :won | :lost
  if is_silent { :dashed } else { :blank }
}

fn latest_update(trail: Trail) -> Int { trail.prospect.last.update + trail.prospect.silence }

// `numbers` are the updates to draw, and `selected` is the one that's being read.
pub view TrailView(trail: Trail, numbers: List<Int>, selected: Int? = none) {
  <div class="track mark-{trail.prospect.last.mark.name}">
    for number in numbers {
      (left, right) = (stroke_after(trail, number - 1), stroke_after(trail, number))
      <div class="cell from-{left.name} to-{right.name}" class.selected={selected == number}>
        if trail.mentions.first_where(it => it.update == number) is some(mention) {
          words: Text = "{mention.mark.label} in update {number}: {mention.news}"
          <MarkDot
            mark={mention.mark}
            is_new={number == trail.first_update}
            role="img"
            aria-label="{words}"
            data-tip="{words}"
          />
        } else if trail.prospect.standing.has_vanished and number == latest_update(trail) {
          <span
            class="unknown"
            role="img"
            aria-label="No word for {trail.prospect.silence} updates"
          >
            "?"
          </span>
        }
      </div>
    }
  </div>
}
