// What a visitor sees.
import icons { Icon }
import ./bay_drawing { ExampleBay }
import ./sign_in { SignInForm }

pub view Welcome() {
  <main class="welcome">
    <div class="pitch">
      <p class="name"><Icon name={icons.square_parking}/>"Nose to Tail Parking"</p>
      <h1>"Share a long bay, and never ask for the keys"</h1>
      <p class="muted">
        "Tell us your usual week, and we'll find the neighbor whose car is already gone when you need to get out."
      </p>
      <ExampleBay/>
    </div>
    <SignInForm/>
  </main>
}
