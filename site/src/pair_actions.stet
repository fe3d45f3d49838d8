// What partners can do about their arrangement: show new times, change places, or part.
import calls
import icons { Icon }
import widgets/dialog
import ../../share/clashes { Tally }
import ../../src/partnership { Arrangement, OurBay, Swap }
import ./wording { moves_and_close_calls, place }

pub view WithheldTimes(ours: Arrangement, bay: OurBay, partner: Str) {
  live decision = calls.deciding_on(bay.clashes + bay.close_calls)
  live added = new_times(bay.withheld)

  <div class="withheld">
    if ours.my_position is :inner {
      <p>
        <b>"A changed timetable brings {@added}. "</b>
        "The new times are part of your timetable, so they stay hidden until you agree to show them. That shows both clashes and close calls."
      </p>
      <button
        class="primary"
        on.click={await Server.partnership.show_times(ours.pair_id, @decision.seen)}
      >
        "Show {partner} the times"
      </button>
    } else {
      <p>
        <b>"A changed timetable brings {@added}. "</b>
        "The new times are part of {partner}'s timetable, so you'll see them once they agree."
      </p>
    }
  </div>
}

fn new_times(withheld: Tally) -> Text {
  clashes = withheld.moves.with_noun("new clash", "new clashes")
  close_calls = withheld.close_calls.with_noun("new close call", "new close calls")
  if withheld.close_calls == 0 { return clashes }
  if withheld.moves == 0 { return close_calls }
  "{clashes} and {close_calls}, so {withheld.total()} times are waiting"
}

pub view SwapPanel(ours: Arrangement, swap: Swap, partner: Str) {
  live decision = calls.deciding_on(ours)
  live other_position = ours.my_position.opposite()
  live is_calmer = ours.fit.tally(@other_position).is_calmer_than(ours.fit.tally(ours.my_position))
  live outcome = moves_and_close_calls(ours.fit.tally(@other_position))

  <div class="swap" class.notable={@is_calmer or swap is :partner_asked}>
    <p>
      match swap {
        :unasked => if @is_calmer { <b>"It would be calmer the other way round. "</b> }
        :i_asked => <b>"You've asked {partner} to change places. "</b>
        :partner_asked => <b>"{partner} asks to change places. "</b>
      }
      "With you {place(@other_position)}, there would be {@outcome}."
      if @other_position is :inner and ours.fit.as_inner.total() > 0 {
        " {partner} would see the time of each clash and close call, from your timetable."
      }
    </p>
    <div class="row">
      match swap {
        :unasked => <button on.click={await Server.partnership.ask_to_swap(@decision.seen)}>
          <Icon name={icons.arrow_left_right}/>
          "Ask to change places"
        </button>
        :i_asked => <DropSwap pair_id={ours.pair_id} label="Take that back"/>
        :partner_asked => {
          <button class="primary" on.click={await Server.partnership.agree_to_swap(@decision.seen)}>
            "Change places"
          </button>
          <DropSwap pair_id={ours.pair_id} label="Stay as we are"/>
        }
      }
    </div>
  </div>
}

view DropSwap(pair_id: Text, label: Str) {
  <button on.click={await Server.partnership.drop_swap(pair_id)}>{label}</button>
}

pub view EndButton(pair_id: Text, partner: Str) {
  <button
    class="link muted"
    on.click={
      ending = copy pair_id
      if await confirm_ending(partner) { await Server.partnership.end(ending) }
    }
  >
    "End the partnership"
  </button>
}

fn confirm_ending(partner: Str) -> Bool {
  await dialog.confirm(
    "Stop sharing with {partner}?",
    detail: "You both lose your bay, or your place in the queue, and can look for other partners.",
    accept: "Stop sharing",
    is_destructive: true,
  )
}
