// How the board keeps track of followers.
part of board

pub fn Board.follow(edit self, name: Name, follower: WaiterId) {
  claim succeeds == ((old self).session_of(name) is not none)
  claim if @session_of(name) is some(own) {
    @followers.get(follower) == Trail { name, latest: own.id }
  }

  session = @session_of(name) else fail Refusal.not_in_session(name)
  @followers[follower] = Trail { name, latest: session.id }
}

// Returns where a followed person stands with offers of relief.
pub fn Board.standing_on(self, trail: Trail) -> Standing {
  if @offer_for(trail.latest) is some(offer) and offer.parties.has(trail.name) {
    return :offered(offer.id)
  }

  if @relief_of(trail.latest).missed_offers.get(trail.name) is some(id) {
    :away(id)
  } else {
    :queued
  }
}

// Returns a session that a Trail names.
pub fn Board.record(self, id: Int) -> read Match {
  require @finished.has(id) or @matches.get(id)?.started is not none
  claim is_real(result) and result.id == id

  @find(id)
}

fn hand_over_trails(edit followers: Map<WaiterId, Trail>, handover: Handover, next: Int) {
  claim every id, trail in followers {
    (old followers).get(id) is some(was) and has_moved_on(was, trail, handover, next)
  }

  for _, edit trail in followers { trail = trail.after_handover(handover, next) }
}

fn sessions_on(followers: Map<WaiterId, Trail>) -> Set<Int> {
  claim every _, trail in followers {
    result.has(trail.latest) and every id in trail.earlier { result.has(id) }
  }

  var sessions = Set<Int>()
  for _, trail in followers {
    sessions.extend(trail.earlier)
    sessions.add(trail.latest)
  }

  sessions
}

spec fn is_on_record(trail: Trail, matches: Map<Int, Match>, finished: Map<Int, Match>) -> Bool {
  (finished.has(trail.latest) or matches.get(trail.latest)?.started is not none)
    and every id in trail.earlier { finished.has(id) }
}
