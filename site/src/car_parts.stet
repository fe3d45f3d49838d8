// Small parts that show a car.
import ../../share/car { Color }
import ../../src/matches { Neighbor }
import ../../src/state { Standing }

pub view NumberPlate(plate: Str) { <span class="plate">{plate}</span> }

pub view StandingBadge(standing: Standing) {
  match standing {
    :waiting => <span class="badge warning">"Waiting"</span>
    :approved => <span class="badge success">"Approved"</span>
    :removed => <span class="badge">"Removed"</span>
  }
}

// A car from above, with its nose to the left.
pub view CarDrawing(color: Color) {
  <svg class="car" viewBox="0 0 120 60" aria-hidden="true">
    <path class="trim" d="M40 1h5l2 7h-8zM40 59h5l2-7h-8z"/>
    <rect class="body" x="2" y="6" width="116" height="48" rx="17" fill={color.paint}/>
    <path class="glass" d="M35 13q-7 17 0 34l15-4q-3-13 0-26z"/>
    <path class="glass" d="M101 15q4 15 0 30l-10-2q2-13 0-26z"/>
    <path class="glass" d="M42 10h52l-6 4H53zM42 50h52l-6-4H53z"/>
    <path class="headlights" d="M6 19q2-6 8-8M6 41q2 6 8 8"/>
    <path class="taillights" d="M114 18q-2-5-6-7M114 42q-2 5-6 7"/>
  </svg>
}

pub view NeighborHeading(neighbor: Neighbor) {
  <div class="neighbor">
    <div>
      <h3>{neighbor.name}</h3>
      <p class="muted">"{neighbor.flat} · {neighbor.color.label} {neighbor.model}"</p>
    </div>
    <CarDrawing color={neighbor.color}/>
  </div>
}
