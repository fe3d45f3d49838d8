// The button that invites a neighbor, and the dialog in which the sender chooses who parks where.
import calls
import widgets/dialog
import widgets/toasts
import ../../share/clashes { Position }
import ../../src/invitations
import ../../src/matches { Match }
import ./counts { CloseCalls }
import ./wording { moves_a_week, place, what_partners_see }

pub view InviteButton(found: Match, ...button) {
  live decision = calls.deciding_on(found)
  live name = found.neighbor.name
  var is_open = false

  <button on.click={@is_open = true} ...>"Invite"</button>
  if @is_open {
    <dialog.Dialog aria-label="Invite {@name}" class="invite" on.close={@is_open = false}>
      <form
        on.submit={
          await Server.invitations.invite(@decision.seen, form)
          toasts.show("Your invitation is sent.", kind: :success)
          @is_open = false
        }
      >
        <h2>"Share a bay with {@name}?"</h2>
        <fieldset>
          <legend>"Where would you park?"</legend>
          for position in Position.all { <PositionChoice found={found} position={position}/> }
        </fieldset>
        <p class="muted">{what_partners_see}</p>
        <footer>
          <button type="button" on.click={@is_open = false}>"Cancel"</button>
          <button class="primary">"Send the invitation"</button>
        </footer>
      </form>
    </dialog.Dialog>
  }
}

view PositionChoice(found: Match, position: Position) {
  <label class="choice">
    <input
      type="radio"
      name="my_position"
      value={position.name}
      checked={position == found.fit.calmest()}
    />
    <span>"I park {place(position)}"</span>
    <span class="counts">
      <strong>{moves_a_week(found.fit.tally(position).moves)}</strong>
      <CloseCalls count={found.fit.tally(position).close_calls}/>
    </span>
  </label>
}
