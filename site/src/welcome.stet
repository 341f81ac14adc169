// What a visitor sees: the idea in one picture, beside the form to sign in.
import ../../share/marks { Mark }
import ../../share/words { Name }
import ../../src/chart { Trail }
import ../../src/shown { Summary }
import ../../src/story { Mention }
import ./layout { app_name }
import ./sign_in { SignInForm }
import ./trail_view { TrailView }

const example_updates: List<Int> = [1, 2, 3, 4, 5, 6, 7]

pub view Welcome() {
  <main class="welcome">
    <div class="pitch">
      <h1>{app_name}</h1>
      <p>"A founder's weekly update that remembers every promising customer, and shows advisers which ones have quietly dropped out of the story."</p>
    </div>
    <div class="door"><SignInForm/></div>
    <figure>
      <div class="example" aria-hidden="true">
        <Example name="Marlow & Finch" first={1} earlier={[:warmer, :unchanged, :warmer]} last={:won}/>
        <Example name="Halden Freight" first={1} earlier={[:warmer]} last={:warmer}/>
        <Example name="Kestrel" first={3} earlier={[:warmer, :cooler]} last={:lost}/>
        <Example name="Meridian Air" first={7} earlier={[]} last={:warmer}/>
      </div>
      <figcaption>
        <q>"Verbal yes. This could be our anchor customer."</q>
        "That was the last word on Halden Freight, five updates ago. An adviser can pin it, and then the next update can't go out without an answer."
      </figcaption>
    </figure>
  </main>
}

// A prospect that's mentioned in each update from `first` on, until its marks run out.
view Example(name: Name, first: Size, earlier: List<Mark>, last: Mark) {
  <span>{name}</span>
  <TrailView trail={example_trail(name, first, earlier, last)} numbers={example_updates}/>
}

fn example_trail(name: Name, first: Size, earlier: [Mark], last_mark: Mark) -> Trail {
  mentions = List.filled_by(earlier.size, at => Mention { update: first + at, mark: earlier[at], news: "" })
  last = Mention { update: first + earlier.size, mark: last_mark, news: "" }
  silence = example_updates.size - last.update
  standing = marks.standing(last_mark, silence)
  Trail {
    prospect: Summary { number: 0, key: "", name, standing, silence, last, asks: [] },
    first_update: first,
    mentions: mentions + [last],
  }
}
