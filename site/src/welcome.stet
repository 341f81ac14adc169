// What a visitor sees.
import ./example_chart { ExampleChart }
import ./layout { app_name }
import ./sign_in { SignInForm }

pub view Welcome() {
  <main class="welcome">
    <div class="pitch">
      <h1>{app_name}</h1>
      <p>
        "A founder's weekly update that remembers every promising customer, and shows advisers which ones have quietly dropped out of the story."
      </p>
    </div>
    <div class="door"><SignInForm/></div>
    <ExampleChart/>
  </main>
}
