// A double-length bay from above, with the wall on the left and the lane on the right.
import ../../share/car { Color }
import ./car_parts { CarDrawing }

pub data Occupant { name: Text, detail: Text, color: Color }

pub view BayDrawing(inner: Occupant?, outer: Occupant?) {
  <div class="bay">
    <Place label="Inside" occupant={inner}/>
    <Place label="Outside" occupant={outer}/>
    <div class="lane" aria-hidden="true"></div>
  </div>
}

view Place(label: Str, occupant: Occupant?) {
  <div class="place">
    <div class="ground">
      if occupant is some(parked) { <CarDrawing color={parked.color}/> }
    </div>
    <p>
      <small>{label}</small>
      if occupant is some(parked) {
        <strong>{parked.name}</strong>
        <span>{parked.detail}</span>
      } else {
        <span>"Free"</span>
      }
    </p>
  </div>
}

pub view ExampleBay() {
  <BayDrawing
    inner={Occupant { name: "Out 9:30 to 5", detail: "Leaves last, returns first", color: :white }}
    outer={Occupant { name: "Out 8 to 7", detail: "Leaves first, returns last", color: :red }}
  />
}
