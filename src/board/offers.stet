// How the board makes offers.
part of board

// Makes offers until nobody who is free can be served.
pub fn Board.make_offers(edit self) {
  claim nobody_can_be_served(@free()) and nobody_can_be_relieved(self, @free())
  claim identical(@waiting, old @waiting)

  // No new offer ignores an exclusion, with or without its accents.
  claim every id, offer in @matches { id <= old @last_id or heeds_exclusions(offer.parties) }

  // Each new offer is fair among those whom the offers before it left free.
  claim are_fair_since(old @last_id, self)
  claim heed_requests_since(old @last_id, self)

  // No confirmation is skipped.
  claim every id, offer in @matches { id <= old @last_id or presumes_rightly(offer) }

  // So nobody is left waiting whom a later caller's interpreters could have served.
  claim every id, offer in @matches { id <= old @last_id or skips_nobody(offer, @free()) }

  loop {
    // The offers so far are fair, and one more can't change that.
    invariant are_fair_since(old @last_id, self)
    invariant heed_requests_since(old @last_id, self)
    invariant every id, offer in @matches { id <= old @last_id or presumes_rightly(offer) }
    invariant every id, offer in @matches { id <= old @last_id or heeds_exclusions(offer.parties) }
    invariant @last_id >= old @last_id
    invariant every id, found in old @matches { identical(@matches.get(id), found) }
    invariant every id, _ in @matches { (old @matches).has(id) or id > old @last_id }

    spec before = self
    if not @make_offer() { break }
    prove every _, post in before.waiting {
      was_free(post, @last_id, before)
        == (post.missed_offer is none and is_unmatched(before.matches, post.profile.name))
    }

    proof fair_among_same(@matches[@last_id], before.free(), free_before(@last_id, before))
    proof stay_fair(old @last_id, before, self)
    proof heeds_among_same(@matches[@last_id], before.free(), free_before(@last_id, before), before)
    proof stay_heedful(old @last_id, before, self)
  }

  proof fair_offers_skip_nobody(old @last_id, self, @free())
}

fn Board.make_offer(edit self) -> Bool {
  claim identical(@waiting, old @waiting)
  claim every id, _ in @matches { id == @last_id or (old @matches).has(id) }
  claim if result { @last_id > old @last_id }
  claim if not result {
    identical(self, old self)
      and nobody_can_be_served(@free())
      and nobody_can_be_relieved(self, @free())
  }

  claim if result {
    @matches.get(@last_id) is some(offer)
      and is_fair(offer, (old self).free())
      and heeds_requests(offer, (old self).free(), old self)
      and presumes_rightly(offer)
      and heeds_exclusions(offer.parties)
  }

  offer = @next_offer(@free()) else return false
  @last_id = offer.id
  @matches[@last_id] = offer
  true
}

// A request for relief competes with the waiting callers from its caller's original place.
fn Board.next_offer(self, free: [Post]) -> Match? {
  proved require are_free(free, self)
  claim (result is none) == (nobody_can_be_served(free) and nobody_can_be_relieved(self, free))
  claim if result is some(offer) {
    can_be_added(offer, self) and is_fair(offer, free) and heeds_requests(offer, free, self)
  }

  for_session = @next_relief(free)
  parties = matching.next_parties(free) else return for_session
  if for_session is some(offer) and offer.parties.caller.place < parties.caller.place {
    return offer
  }

  Match { id: @last_id + 1, parties }
}

// Calls off any offer that an earlier version made because it took an accent to make another name.
pub fn Board.drop_conflicts(edit self) {
  claim every id, found in old @matches {
    @matches.has(id) == (found.started is not none or heeds_exclusions(found.parties))
  }

  @matches.retain((_, found) => found.is_session() or not found.parties.have_conflict())
}

// The rules are stated again below for the claims, and call none of the code above.

pub spec fn nobody_can_be_served(free: [Post]) -> Bool {
  every post in free { not can_be_served(post, free) }
}

spec fn are_free(people: [Post], board: Board) -> Bool {
  every post in people {
    board.waiting.get(post.profile.name) == post
      and post.missed_offer is none
      and is_unmatched(board.matches, post.profile.name)
  }
}

// All that the board's claims ask of one more offer.
spec fn can_be_added(offer: Match, board: Board) -> Bool {
  parties = offer.parties
  offer.id == board.last_id + 1
    and offer.started is none
    and is_sound(parties)
    and suits_first_length(offer)
    and heeds_exclusions(parties)
    and presumes_rightly(offer)
    and all_queued(offer, board.waiting)
    and none_kept(parties, board.kept_places)
    and answers_request(offer, board.matches, board.reliefs)
    and parties.caller.place <= board.last_place
    and (every member in parties.interpreters {
      member.place <= board.last_place and member.profile.name != parties.caller.profile.name
    })
    and every id, other in board.matches {
      relieves(offer, id)
        or (are_apart(parties, other.parties) and are_apart(other.parties, parties))
    }
}
