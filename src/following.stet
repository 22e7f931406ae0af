// How the board keeps track of followers.
part of board

pub fn Board.follow(edit self, name: Name, follower: WaiterId) {
  claim succeeds == ((old self).session_of(name) is not none)
  claim if @session_of(name) is some(own) {
    @followers.get(follower) == Trail { name, latest: own.id }
  }

  session = @session_of(name) else fail Refusal.not_in_session(name)
  @followers[follower] = Trail { name, latest: session.id }
}

// Returns where a followed person stands with offers of relief.
pub fn Board.standing_on(self, trail: Trail) -> Standing {
  if @offer_for(trail.latest) is some(offer) and offer.parties.has(trail.name) {
    return :offered(offer.id)
  }

  if @relief_of(trail.latest).missed_offers.get(trail.name) is some(id) {
    :away(id)
  } else {
    :queued
  }
}

// Returns a session that a Trail names.
pub fn Board.record(self, id: Int) -> read Match {
  require @finished.has(id) or @matches.get(id)?.started is not none
  claim is_real(result) and result.id == id

  @find(id)
}

spec fn is_on_record(trail: Trail, matches: Map<Int, Match>, finished: Map<Int, Match>) -> Bool {
  (finished.has(trail.latest) or matches.get(trail.latest)?.started is not none)
    and every id in trail.earlier { finished.has(id) }
}
