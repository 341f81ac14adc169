// The idea in one picture, for those who have no chart of their own yet.
import ../../share/marks { Mark }
import ../../share/words { Name }
import ../../src/chart { Trail }
import ../../src/shown { Summary }
import ../../src/story { Mention }
import ./trail_view { TrailView }

const example_updates: List<Int> = [1, 2, 3, 4, 5, 6, 7]

pub view ExampleChart() {
  <figure>
    <div class="example" aria-hidden="true">
      <Example
        name="Marlow & Finch"
        first={1}
        earlier={[:warmer, :unchanged, :warmer]}
        last={:won}
      />
      <Example name="Halden Freight" first={1} earlier={[:warmer]} last={:warmer}/>
      <Example name="Kestrel" first={3} earlier={[:warmer, :cooler]} last={:lost}/>
      <Example name="Meridian Air" first={7} earlier={[]} last={:warmer}/>
    </div>
    <figcaption>
      <q>"Verbal yes. This could be our anchor customer."</q>
      "In this example, that was the last word on Halden Freight, five updates ago. An adviser can pin it, and then the next update can't go out without an answer."
    </figcaption>
  </figure>
}

// A prospect that's mentioned in each update from `first` on, until its marks run out.
view Example(name: Name, first: Size, earlier: List<Mark>, last: Mark) {
  <span>{name}</span>
  <TrailView trail={example_trail(name, first, earlier, last)} numbers={example_updates}/>
}

fn example_trail(name: Name, first: Size, earlier: [Mark], last_mark: Mark) -> Trail {
  mentions =
    List.filled_by(earlier.size, at => Mention { update: first + at, mark: earlier[at], news: "" })
  last = Mention { update: first + earlier.size, mark: last_mark, news: "" }
  silence = example_updates.size - last.update
  standing = marks.standing(last_mark, silence)
  Trail {
    prospect: Summary {
      number: 0,
      key: "",
      name,
      other_names: [],
      standing,
      silence,
      last,
      asks: [],
    },
    first_update: first,
    mentions: mentions + [last],
  }
}
