// The first screen, for a resident who has a partner.
import icons { Icon }
import ../../share/clashes { Position }
import ../../share/timetable { Timetable }
import ../../src/partnership { Partnership }
import ./bay_drawing { BayDrawing, Occupant }
import ./car_parts { NumberPlate }
import ./clash_times { ClashWeek, NextClash }
import ./counts { CloseCalls }
import ./pair_actions { EndButton, SwapPanel, WithheldTimes }
import ./wording { moves_a_week, place }

pub view OurBay(ours: Partnership, timetable: Timetable) {
  live partner = ours.partner.name
  live my_position = ours.arrangement.my_position
  live tally = ours.arrangement.fit.tally(@my_position)

  <header><hgroup><Heading ours={ours}/></hgroup></header>
  if ours.parking is :given(bay) {
    if bay.withheld.total() > 0 {
      <WithheldTimes ours={ours.arrangement} bay={bay} partner={@partner}/>
    }

    // With a clash withheld, the outer partner can't be told which is next.
    if bay.withheld.moves == 0 or @my_position is :inner {
      <NextClash
        clashes={bay.clashes}
        close_calls={@tally.close_calls}
        my_position={@my_position}
        partner={@partner}
      />
    }
  }
  <div class="halves">
    <div class="card stack">
      <h2>"You park {place(@my_position)}"</h2>
      <BayDrawing inner={occupant(ours, :inner)} outer={occupant(ours, :outer)}/>
      <Contact ours={ours}/>
      <div><EndButton pair_id={ours.arrangement.pair_id} partner={@partner}/></div>
    </div>
    <div class="card stack">
      <div>
        <h2 class="moves" class.calm={@tally.total() == 0}>{moves_a_week(@tally.moves)}</h2>
        <CloseCalls count={@tally.close_calls}/>
      </div>
      if ours.parking is :given(bay) {
        <ClashWeek
          clashes={bay.clashes}
          close_calls={bay.close_calls}
          mine={timetable}
          my_position={@my_position}
          partner={@partner}
        />
      } else {
        <p class="muted">
          "You'll both see the time of any clash or close call here, once you have a bay."
        </p>
      }
      <SwapPanel ours={ours.arrangement} swap={ours.swap} partner={@partner}/>
    </div>
  </div>
}

view Heading(ours: Partnership) {
  match ours.parking {
    :given(bay) => {
      <h1>"Bay {bay.name}"</h1>
      if not bay.location.is_blank() { <p>{bay.location}</p> }
    }
    :queued(number) => {
      <h1>"You and {ours.partner.name} are waiting for a bay"</h1>
      <p>"You're number {number} in the secretary's queue."</p>
    }
  }
}

fn occupant(ours: Partnership, position: Position) -> Occupant {
  if position == ours.arrangement.my_position {
    Occupant { name: "You", detail: ours.me.model, color: ours.me.color }
  } else {
    Occupant { name: ours.partner.name, detail: ours.partner.model, color: ours.partner.color }
  }
}

view Contact(ours: Partnership) {
  <div class="contact">
    <div>
      <p>"{ours.partner.name}, {ours.partner.flat}"</p>
      <NumberPlate plate={ours.partners_plate}/>
    </div>
    if Href.tel(ours.partners_phone) is some(link) {
      <a class="button" href={link}><Icon name={icons.phone}/>{ours.partners_phone}</a>
    } else {
      <span>{ours.partners_phone}</span>
    }
  </div>
}
