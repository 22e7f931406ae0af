// How the board keeps track of followers.
part of board

// `printed` is the last record that the follower printed while it waited for this turn.
pub fn Board.follow(edit self, name: Name, follower: WaiterId, printed: Match? = none) {
  claim succeeds == ((old self).session_of(name) is some(own) and goes_on_from(printed, own))
  claim if succeeds and @session_of(name) is some(own) {
    @followers.get(follower) is some(trail) and leads_to(trail, name, printed, own)
  }

  @followers[follower] = @trail_since(name, printed)
}

// Returns what a follower that the board doesn't know yet is owed, as far as that's remembered.
pub fn Board.trail_since(self, name: Name, printed: Match?) -> Trail {
  claim succeeds == (@session_of(name) is some(own) and goes_on_from(printed, own))
  claim if succeeds and @session_of(name) is some(own) {
    leads_to(result, name, printed, own) and is_on_record(result, @matches, @finished)
  }

  session = @session_of(name) else fail Refusal.not_in_session(name)
  last = printed else return Trail { name, latest: session.id }
  if session.appointment() != last.appointment() { fail Refusal.no_session(last.id) }
  earlier = @finished.keys()
    .filter(id => id > last.id and @finished[id].appointment() == last.appointment())
  Trail { name, earlier, latest: session.id }
}

// All of an appointment's sessions come from one post of its caller's.
fn Match.appointment(self) -> read WaiterId { @parties.caller.waiter }

// Returns where a followed person stands with offers of relief.
pub fn Board.standing_on(self, trail: Trail) -> Standing {
  if @offer_for(trail.latest) is some(offer) and offer.parties.has(trail.name) {
    return :offered(offer.id)
  }

  if @relief_of(trail.latest).missed_offers.get(trail.name) is some(id) {
    :away(id)
  } else {
    :without_offer
  }
}

// Returns a session that a Trail names.
pub fn Board.record(self, id: Int) -> read Match {
  require @finished.has(id) or @matches.get(id)?.started is not none
  claim is_real(result) and result.id == id

  @find(id)
}

fn hand_over_trails(edit followers: Map<WaiterId, Trail>, handover: Handover, next: Int) {
  claim every id, trail in followers {
    (old followers).get(id) is some(was) and has_moved_on(was, trail, handover, next)
  }

  for _, edit trail in followers { trail = trail.after_handover(handover, next) }
}

fn sessions_on(followers: Map<WaiterId, Trail>) -> Set<Int> {
  claim every _, trail in followers {
    result.has(trail.latest) and every id in trail.earlier { result.has(id) }
  }

  var sessions = Set<Int>()
  for _, trail in followers {
    sessions.extend(trail.earlier)
    sessions.add(trail.latest)
  }

  sessions
}

spec fn goes_on_from(printed: Match?, own: Match) -> Bool {
  printed is none or printed?.parties.caller.waiter == own.parties.caller.waiter
}

spec fn leads_to(trail: Trail, name: Name, printed: Match?, own: Match) -> Bool {
  trail.name == name
    and trail.latest == own.id
    and trail.ending is none
    and (printed is not none or trail.earlier.is_empty())
}

spec fn is_on_record(trail: Trail, matches: Map<Int, Match>, finished: Map<Int, Match>) -> Bool {
  (finished.has(trail.latest) or matches.get(trail.latest)?.started is not none)
    and every id in trail.earlier { finished.has(id) }
}
