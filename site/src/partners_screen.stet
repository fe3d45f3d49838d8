// Where a resident looks for a partner.
import extra/data_table { DataTable }
import ../../share/clashes { Fit, Tally }
import ../../src/invitations { Offer, Offers }
import ../../src/matches { Match }
import ./car_parts { NeighborHeading }
import ./counts { CloseCalls, Counts }
import ./invite_dialog { InviteButton }
import ./layout { Shell }
import ./offers { OfferLists }
import ./wording { moves_and_close_calls, place }

const cards_shown = 3

view PartnersScreen() at "/partners" in Shell {
  live suggestions = await Server.matches.suggestions()
  live offers = await Server.invitations.mine()
  live matches = @suggestions.matches

  <title>"Find a partner"</title>
  <header>
    <hgroup>
      <h1>"Find a partner"</h1>
      <p>
        "The outer car has to be moved whenever the inner one leaves or returns while it's parked. A close call is a time when it may have to be, if one of you runs early or late."
      </p>
    </hgroup>
  </header>
  <OfferLists offers={@offers}/>
  if @suggestions.obstacle is some(obstacle) {
    <div class="empty"><p>{obstacle}</p><a class="button" href="/">"Go to my bay"</a></div>
  } else if @matches.is_empty() {
    <p class="empty">"Nobody else is looking for a partner just now. Tell your neighbors!"</p>
  } else {
    <section>
      <h2>"Your calmest partners"</h2>
      <ul class="cards">
        for found in @matches[..min(cards_shown, @matches.size)] key found.neighbor.id {
          <MatchCard found={found} offers={@offers}/>
        }
      </ul>
    </section>
    <section>
      <h2>"Everyone who is looking"</h2>
      <MatchTable matches={@matches} offers={@offers}/>
    </section>
  }
}

view MatchCard(found: Match, offers: Offers) {
  <li class="card match">
    <NeighborHeading neighbor={found.neighbor}/>
    <div>
      <Counts tally={found.calmest}/>
      <p class="arrangement muted">{arrangement(found.fit)}</p>
    </div>
    <NextStep found={found} offers={offers} aria-label="Invite {found.neighbor.name}"/>
  </li>
}

view NextStep(found: Match, offers: Offers, ...button) {
  if has_open_offer(offers.sent, found) {
    <span class="status success">"Invited"</span>
  } else if has_open_offer(offers.received, found) {
    <span class="status success">"Invited you"</span>
  } else {
    <InviteButton found={found} .../>
  }
}

fn has_open_offer(offers: [Offer], found: Match) -> Bool {
  offers.any(offer => offer.neighbor.id == found.neighbor.id and not offer.has_lapsed)
}

fn arrangement(fit: Fit) -> Text {
  if fit.as_inner == fit.as_outer { return "whichever of you is inside." }
  other = moves_and_close_calls(fit.tally(fit.calmest().opposite()))
  "with you {place(fit.calmest())}. The other way round: {other}."
}

view MatchTable(matches: List<Match>, offers: Offers) {
  live columns = [
    data_table.column("neighbor.name", "Neighbor"),
    data_table.column("neighbor.flat", "Flat"),
    data_table.column("neighbor.model", "Car"),
    data_table.column("fit.as_inner.moves", "Moves, you inside"),
    data_table.column("fit.as_outer.moves", "Moves, you outside"),
    data_table.actions_column("Invitation", width: 130),
  ]
  live table = data_table.table(matches, found => found.neighbor.id, @columns)

  <DataTable table={@table} label="Everyone who is looking">
    view cell(found, field) {
      match field {
        "fit.as_inner.moves" => <Count
          class="as-inner"
          tally={found.fit.as_inner}
          calmest={found.calmest}
        />
        "fit.as_outer.moves" => <Count
          class="as-outer"
          tally={found.fit.as_outer}
          calmest={found.calmest}
        />
        "actions" => <NextStep
          found={found}
          offers={offers}
          class="small"
          aria-label="Invite {found.neighbor.name} from the list"
        />
        else => "{@table.cell_text(found, field)}"
      }
    }
  </DataTable>
}

// The close calls share the moves' cell, so that hiding a column can't leave the moves alone.
view Count(tally: Tally, calmest: Tally, ...span) {
  <div class="counts-cell" class.fewest={tally == calmest} class.muted={tally != calmest}>
    <span ...>"{tally.moves}"</span>
    <CloseCalls count={tally.close_calls}/>
  </div>
}
