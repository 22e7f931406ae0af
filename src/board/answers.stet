// How an offer is answered, or goes unanswered.
part of board

// The last confirmation starts the session, and ends any that it replaces. Repeating one changes
// nothing.
pub fn Board.confirm(edit self, name: Name, id: Int, now: Moment) {
  // A party's confirmation is always accepted and counted, and the last one starts the session.
  claim succeeds == ((old @matches).get(id) is some(was) and includes(was.parties, name))
  claim if succeeds {
    @matches.get(id) is some(found)
      and found.confirmed.has(name)
      and (found.started is not none) == all_confirmed(found)
  }

  claim if succeeds and (old @matches).get(id) is some(was) {
    @matches.get(id) is some(found)
      and (every who in was.confirmed { found.confirmed.has(who) })
      and (found.started == was.started or found.started == now)
  }

  // A session gives way exactly when its replacement starts.
  claim every other_id, was in old @matches {
    if (old @matches).get(id) is some(offer)
        and relieves(offer, other_id)
        and @matches.get(id)?.started is not none {
      not @matches.has(other_id)
    } else {
      other_id == id or identical(@matches.get(other_id), was)
    }
  }

  // The other request carries over, and the leaver joins those who are ruled out.
  claim if (old @matches).get(id) is some(was)
      and was.started is none
      and was.handover is some(handover)
      and @matches.get(id)?.started is not none {
    relief_matching.carries_over(
      (old self).relief_of(handover.replaces),
      handover.leaver,
      @relief_of(id),
    )
  }

  // Nobody leaves the queue but the parties to this session.
  claim every other, post in old @waiting {
    @waiting.get(other) == post
      or (@matches.get(id) is some(found)
        and found.started is not none
        and includes(found.parties, other))
  }

  // Nobody's confirmation counts for anyone else, or for another offer.
  claim every other_id, found in @matches {
    (old @matches).get(other_id) is some(was)
      and found.parties == was.parties
      and found.handover == was.handover
      and found.minutes_at_start == was.minutes_at_start
      and every who in found.confirmed {
        was.confirmed.has(who) or (who == name and other_id == id)
      }
  }

  var offer = copy @matches.get(id) else fail Refusal.no_offer(name, id)
  if not offer.parties.has(name) { fail Refusal.no_offer(name, id) }
  if offer.is_session() { return }

  offer.confirmed.add(name)
  if offer.unconfirmed().is_empty() {
    offer.started = now
    @waiting.retain((waiter, _) => not offer.parties.has(waiter))
    prove every other, post in old @waiting {
      includes(offer.parties, other) or identical(@waiting.get(other), post)
    }

    prove every other_id, other in @matches {
      other_id == id or other.started is not none or are_apart(other.parties, offer.parties)
    }

    prove every other_id, other in @matches {
      other_id == id or other.started is not none or all_queued(other, @waiting)
    }

    if offer.handover is some(handover) {
      replaced = handover.replaces
      @finished[replaced] = @matches.swap_remove(replaced) else panic("the session goes on")
      asked = @reliefs.swap_remove(replaced) else panic("the leaver has asked")
      @reliefs[id] = asked.after(handover)
      hand_over_trails(edit @followers, handover, id)
    }
  }

  spec answered = offer
  @matches[id] = offer
  prove identical(@matches.get(id), answered)
  prove every other_id, was in old @matches {
    was.started is none
      or identical(@matches.get(other_id), was)
      or (answered.started is not none and answered.parties.caller == was.parties.caller)
  }
}

// Calls off an offer. Everyone stays in the queue, but whoever declined isn't offered the other
// side again. If they're in the session that it would relieve, that's just the newcomer.
pub fn Board.decline(edit self, name: Name, id: Int) {
  claim succeeds
    == ((old @matches).get(id) is some(was) and was.started is none and includes(was.parties, name))
  claim if succeeds { not @matches.has(id) }
  claim every other, found in old @matches { other == id or identical(@matches.get(other), found) }
  claim every other, post in old @waiting { other == name or @waiting.get(other) == post }

  // Whoever declined is still free, and has only added the other side to their list.
  claim if succeeds
      and (old @matches).get(id) is some(was)
      and (old @waiting).get(name) is some(before) {
    @waiting.get(name) is some(after) and after.missed_offer is none and every who: Name {
      after.declined.has(who) == (before.declined.has(who) or is_across(was.parties, before, who))
    }
  }

  // A colleague's decline counts as the caller's.
  claim if succeeds
      and (old @matches).get(id)?.handover is some(handover)
      and name != handover.newcomer.profile.name {
    @relief_of(handover.replaces).declined
      == (old self).relief_of(handover.replaces).declined + [handover.newcomer.profile.name]
  }

  offer = @matches.get(id) else fail Refusal.no_offer(name, id)
  if offer.is_session() or not offer.parties.has(name) { fail Refusal.no_offer(name, id) }
  if edit @waiting.get(name) is some(post) {
    spec before = post
    parties = offer.parties.posts()
    for at, other in parties {
      invariant every who: Name {
        post.declined.has(who)
          == (before.declined.has(who) or any done in parties[..at] {
            done.profile.name == who and done.is_caller() != before.is_caller()
          })
      }

      if other.is_caller() != post.is_caller() { post.declined.push(other.name()) }
    }

    prove parties[0] == offer.parties.caller
    prove every member in offer.parties.interpreters {
      parties.has(member) and not member.is_caller()
    }
  } else if offer.handover is some(handover) {
    @reliefs[handover.replaces].declined.push(handover.newcomer.name())
  }

  @matches.swap_remove(id)
}

// Calls off an offer whose time is up, if it's still open. Everyone keeps their place.
pub fn Board.lapse(edit self, id: Int) {
  claim @matches.has(id) == ((old @matches).get(id)?.started is not none)
  claim every other, found in old @matches { other == id or identical(@matches.get(other), found) }

  // Those who hadn't confirmed are passed over, and nobody else is.
  claim every name, post in old @waiting {
    if (old @matches).get(id) is some(was) and is_silent(was, name) {
      @waiting.get(name) == Post { ..post, missed_offer: id }
    } else {
      @waiting.get(name) == post
    }
  }

  claim if (old @matches).get(id) is some(was)
      and was.started is none
      and was.handover is some(handover) {
    every name: Name {
      @relief_of(handover.replaces).missed_offers.has(name)
        == (is_silent(was, name) and name != handover.newcomer.profile.name)
    }
  }

  offer = @matches.get(id) else return
  if offer.is_session() { return }
  unconfirmed = offer.unconfirmed()
  prove every post in unconfirmed { includes(offer.parties, post.profile.name) }
  for at, silent in unconfirmed {
    invariant every name, post in old @waiting {
      if any done in unconfirmed[..at] { done.profile.name == name } {
        @waiting.get(name) == Post { ..post, missed_offer: id }
      } else {
        @waiting.get(name) == post
      }
    }

    if edit @waiting.get(silent.name()) is some(post) { post.missed_offer = id }
  }

  prove every other_id, other in @matches {
    other_id == id or other.started is not none or are_apart(other.parties, offer.parties)
  }

  prove every name, post in old @waiting {
    includes(offer.parties, name) or @waiting.get(name) == post
  }

  prove every other_id, other in @matches {
    other_id == id or other.started is not none or all_queued(other, @waiting)
  }

  if offer.handover is some(handover) {
    @reliefs[handover.replaces].missed_offers = missed_by_stayers(offer, handover.newcomer.name())
  }

  @matches.swap_remove(id)
}

// Lets someone who missed an offer, or the session that they're in, have offers again.
pub fn Board.resume(edit self, name: Name) {
  claim succeeds
    == old (@waiting.has(name)
      or (@session_of(name) is some(own) and @relief_of(own.id).missed_offers.has(name)))
  claim every other, post in old @waiting {
    @waiting.get(other) == if other == name { Post { ..post, missed_offer: none } } else { post }
  }

  if edit @waiting.get(name) is some(post) {
    post.missed_offer = none
  } else if @session_of(name) is some(session) and @relief_of(session.id).missed_offers.has(name) {
    @reliefs[session.id].missed_offers.swap_remove(name)
  } else {
    fail Refusal.not_waiting(name)
  }
}

// The rules are stated again below for the claims, and call none of the code above.

spec fn is_silent(found: Match, name: Name) -> Bool {
  includes(found.parties, name) and not found.confirmed.has(name)
}

// The caller and the interpreters are the two sides of an offer.
spec fn is_across(parties: Parties, from: Post, name: Name) -> Bool {
  if from.profile.role is :caller(_) {
    any member in parties.interpreters { member.profile.name == name }
  } else {
    parties.caller.profile.name == name
  }
}
