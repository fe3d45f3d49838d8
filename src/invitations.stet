// How two neighbors agree: one invites the other, and the other accepts.
import calls { Seen }
import server/backend { Now, Tx, User }
import ../share/clashes { Position, Tally }
import ./access
import ./matches { Match, Neighbor, match_with }
import ./news
import ./state { Invitation, Pair, State }

// An invitation, as the resident at either end sees it. `tally` is by today's timetables, and
// `has_lapsed` says that it's more than the sender agreed to.
pub data Offer { neighbor: Neighbor, my_position: Position, tally: Tally, has_lapsed: Bool }

pub data Offers { received: List<Offer>, sent: List<Offer> }

export query mine(user: User, db: State) -> Offers {
  claim succeeds and every found in result.received {
    db.invitations.row((found.neighbor.id, user.id)) is some(invitation)
      and found.my_position != invitation.senders_position
      and has_true_count(db, user.id, found)
  }

  claim succeeds and every found in result.sent {
    db.invitations.row((user.id, found.neighbor.id)) is some(invitation)
      and found.my_position == invitation.senders_position
      and has_true_count(db, user.id, found)
  }

  // The proof in privacy.stet can follow a timetable through `map`, but not `filter_map`.
  received = access.inviters(db, user).map(id => received_from(db, user, id))
  sent = access.invitees(db, user).map(id => sent_to(db, user, id))
  Offers { received: received.filter_map(found => found), sent: sent.filter_map(found => found) }
}

spec fn has_true_count(db: State, id: Str, found: Offer) -> Bool {
  fit = db.true_fit(id, found.neighbor.id) else return false
  found.tally == if found.my_position is :inner { fit.as_inner } else { fit.as_outer }
}

fn received_from(db: State, user: User, sender_id: Str) -> Offer? {
  invitation = try access.invitation_from(db, user, sender_id)
  offer(try match_with(db, user, sender_id), invitation.senders_position.opposite(), invitation)
}

fn sent_to(db: State, user: User, invitee_id: Str) -> Offer? {
  invitation = try access.invitation_to(db, user, invitee_id)
  offer(try match_with(db, user, invitee_id), invitation.senders_position, invitation)
}

fn offer(found: Match, my_position: Position, invitation: Invitation) -> Offer {
  (tally, offered) = (found.fit.tally(my_position), invitation.offered)

  // A move may turn into a close call, but not the other way round.
  has_lapsed = tally.moves > offered.moves or tally.total() > offered.total()
  Offer { neighbor: found.neighbor, my_position, tally, has_lapsed }
}

// Two neighbors have one invitation between them at most, so this replaces any that either sent.
export mutation invite(
  user: User,
  edit db: State,
  edit tx: Tx,
  seen: Seen<Match>,
  my_position: Position,
) {
  // The invitation is for the place that the sender chose, and the counts that they saw.
  claim if succeeds {
    db.invitations.row((user.id, seen.value.neighbor.id))
      == Invitation { senders_position: my_position, offered: seen.value.fit.tally(my_position) }
  }

  check_is_looking(db, user)
  invitee_id = seen.value.neighbor.id
  found = match_with(db, user, invitee_id)
    else fail calls.invalid("They're no longer looking for a partner.")
  seen.check_unchanged(found)

  invitation = Invitation { senders_position: my_position, offered: found.fit.tally(my_position) }
  db.invitations.remove((invitee_id, user.id))
  db.invitations.put((user.id, invitee_id), invitation)
  news.report(edit db, edit tx, invitee_id, "has invited you to share a bay")
}

// Changes are made one at a time, so of two acceptances that arrive together, the second finds that
// its invitation has gone.
export mutation accept(user: User, now: Now, edit db: State, edit tx: Tx, seen: Seen<Offer>) {
  // The invitee gets the partner, the place and the counts that they saw.
  claim if succeeds {
    has_true_count(db, user.id, seen.value) and any id: Text {
      db.pairs.row(id) is some(pair)
        and (pair.inner, pair.outer)
          == if seen.value.my_position is :inner {
            (user.id, seen.value.neighbor.id)
          } else {
            (seen.value.neighbor.id, user.id)
          }
    }
  }

  // Neither car in the new pair is in another. This is just a step for the rule in rules.stet that
  // each car has one partner at most.
  claim if succeeds {
    every id: Text {
      if db.pairs.row(id) is some(pair)
          and not identical(db.pairs.row(id), (old db).pairs.row(id)) {
        db.pair_count(pair.inner) <= 1 and db.pair_count(pair.outer) <= 1
      }
    }
  }

  check_is_looking(db, user)
  sender_id = seen.value.neighbor.id
  current = received_from(db, user, sender_id)
    else fail calls.invalid("That invitation was withdrawn, or its sender has found a partner.")
  seen.check_unchanged(current)
  if current.has_lapsed {
    fail calls.invalid(
      "That's more moves or close calls than they agreed to, so send an invitation of your own."
    )
  }

  (inner, outer) = if current.my_position is :inner {
    (user.id, sender_id)
  } else {
    (sender_id, user.id)
  }

  agreed_times = access.new_agreed_times(db, inner, outer)
  db.pairs.insert(tx.new_id(), Pair { inner, outer, agreed_at: now, agreed_times })
  db.drop_invitations(inner)
  db.drop_invitations(outer)
  news.report(edit db, edit tx, sender_id, "has accepted your invitation")
  news.tell_the_office(edit db, edit tx, "A pair is waiting for a bay.")
}

export mutation decline(user: User, edit db: State, edit tx: Tx, sender_id: Text) {
  if access.invitation_from(db, user, sender_id) is none { return }
  db.invitations.remove((sender_id, user.id))
  news.report(edit db, edit tx, sender_id, "has declined your invitation")
}

export mutation withdraw(user: User, edit db: State, edit tx: Tx, invitee_id: Text) {
  if access.invitation_to(db, user, invitee_id) is none { return }
  db.invitations.remove((user.id, invitee_id))
  news.report(edit db, edit tx, invitee_id, "has withdrawn their invitation")
}

fn check_is_looking(db: State, user: User) {
  if db.obstacle_for(user.id) is some(obstacle) { fail calls.invalid(obstacle) }
}
