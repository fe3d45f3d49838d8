// The first screen, for a resident who has no partner yet.
import icons { Icon }
import ../../src/state { Standing }
import ./bay_drawing { ExampleBay }
import ./wording { privacy_warning }

// `standing` is none until they've registered a car.
pub view GettingStarted(standing: Standing?, has_timetable: Bool) {
  live has_car = standing is not none
  live is_ready = standing == :approved and has_timetable

  <header>
    <hgroup>
      <h1>"Let's find you a bay"</h1>
      <p>"Share a long bay with a neighbor whose week fits around yours."</p>
    </hgroup>
  </header>
  <div class="halves">
    <ol class="card steps">
      <Step title="Register your car" is_done={@has_car}>
        <p>"Tell us your flat, your car and its plate."</p>
        <a class="button primary" href="/car">"Register my car"</a>
      </Step>
      <Step title="Enter your usual week" is_done={has_timetable}>
        <p>"Say when you leave and return on each day. Only you can open it. {privacy_warning}"</p>
        <a class="button" class.primary={@has_car} href="/timetable">"Enter my week"</a>
      </Step>
      <Step title="The secretary approves your car" is_done={standing == :approved}>
        match standing {
          some(:waiting) => <p>"Your car is with the secretary now."</p>
          some(:removed) => {
            <p>"The secretary has taken your car off the register."</p>
            <a class="button" href="/car">"Check its details"</a>
          }
          else => <p>"That keeps the list to people who live here."</p>
        }
      </Step>
      <Step title="Agree with a neighbor" is_done={false}>
        <p>"We suggest those with whom you'd have to move a car least often."</p>
        if @is_ready {
          <a class="button primary" href="/partners">"See my calmest partners"</a>
        }
      </Step>
      <Step title="The secretary gives you a bay" is_done={false}>
        <p>"You both see any time when a car still has to be moved, or may have to be."</p>
      </Step>
    </ol>
    <div class="card stack">
      <h2>"How it works"</h2>
      <ExampleBay/>
      <p>
        "The outer car blocks the inner one. But if it always leaves first and returns last, it's never in the way, and nobody has to ring a doorbell for the keys."
      </p>
    </div>
  </div>
}

view Step(title: Str, is_done: Bool, children: view()) {
  <li class="step" class.done={is_done}>
    <span class="number-badge">
      if is_done { <Icon name={icons.check} aria-label="Done"/> }
    </span>
    <div>
      <h3>{title}</h3>
      if not is_done { children() }
    </div>
  </li>
}
