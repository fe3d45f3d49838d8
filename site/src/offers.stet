// The invitations that a resident has been sent, and those that they're waiting to hear about.
import calls
import router
import widgets/dialog
import ../../src/invitations { Offer, Offers }
import ./car_parts { NeighborHeading }
import ./counts { Counts }
import ./wording { moves_and_close_calls, place, what_partners_see }

pub view OfferLists(offers: Offers) {
  if not offers.received.is_empty() {
    <section>
      <h2>"Invitations for you"</h2>
      <ul class="cards">
        for offer in offers.received key offer.neighbor.id { <ReceivedOffer offer={offer}/> }
      </ul>
    </section>
  }
  if not offers.sent.is_empty() {
    <section>
      <h2>"Waiting for an answer"</h2>
      <ul class="list">
        for offer in offers.sent key offer.neighbor.id { <SentOffer offer={offer}/> }
      </ul>
    </section>
  }
}

view ReceivedOffer(offer: Offer) {
  live decision = calls.deciding_on(offer)
  live name = offer.neighbor.name

  <li class="card received">
    <NeighborHeading neighbor={offer.neighbor}/>
    <div>
      <Counts tally={offer.tally}/>
      <p class="muted">"with you {place(offer.my_position)}."</p>
    </div>
    if offer.has_lapsed {
      <p class="alert warning">
        "A timetable has changed, and that's more than {@name} agreed to. If it suits you, invite them back."
      </p>
    }
    <div class="row">
      if not offer.has_lapsed {
        <button
          class="primary"
          aria-label="Accept {@name}'s invitation"
          on.click={
            if await confirm_partnership(@name) {
              await Server.invitations.accept(@decision.seen)
              router.push("/")
            }
          }
        >
          "Accept"
        </button>
      }
      <button
        aria-label="Decline {@name}'s invitation"
        on.click={await Server.invitations.decline(offer.neighbor.id)}
      >
        "Decline"
      </button>
    </div>
  </li>
}

fn confirm_partnership(name: Str) -> Bool {
  await dialog.confirm(
    "Share a bay with {name}?",
    detail: "Your other invitations will end. {what_partners_see}",
    accept: "Become partners",
  )
}

view SentOffer(offer: Offer) {
  <li class="sent">
    <div>
      "{offer.neighbor.name}, {offer.neighbor.flat}"
      <small>"With you {place(offer.my_position)}: {moves_and_close_calls(offer.tally)}"</small>
    </div>
    if offer.has_lapsed {
      <span class="badge warning">"Count went up: invite again"</span>
    }
    <button
      class="small"
      aria-label="Withdraw the invitation to {offer.neighbor.name}"
      on.click={await Server.invitations.withdraw(offer.neighbor.id)}
    >
      "Withdraw"
    </button>
  </li>
}
