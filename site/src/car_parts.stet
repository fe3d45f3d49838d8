// Small parts that show a car.
import ../../src/state { Standing }

pub view NumberPlate(plate: Str) { <span class="plate">{plate.upper_ascii()}</span> }

pub view StandingBadge(standing: Standing) {
  match standing {
    :waiting => <span class="badge warning">"Waiting"</span>
    :approved => <span class="badge success">"Approved"</span>
    :removed => <span class="badge">"Removed"</span>
  }
}
