// The moves and close calls that an arrangement has, which are always shown together.
import icons { Icon }
import ../../share/clashes { Tally }
import ./wording { close_calls_a_week, moves_a_week }

pub view Counts(tally: Tally) {
  <p class="moves" class.calm={tally.total() == 0}>{moves_a_week(tally.moves)}</p>
  <CloseCalls count={tally.close_calls}/>
}

pub view CloseCalls(count: Int) {
  <span class="close-calls" class.some={count > 0}>
    if count > 0 { <Icon name={icons.triangle_alert}/> }
    {close_calls_a_week(count)}
  </span>
}
