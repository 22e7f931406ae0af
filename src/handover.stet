// How the board relieves an interpreter without ending the appointment.
part of board

pub fn Board.relief_of(self, id: Int) -> Relief { @reliefs.get(id) else Relief {} }

pub fn Board.offer_for(self, session: Int) -> read Match? {
  claim (result is none) == has_no_offer(@matches, session)
  claim if result is some(offer) {
    relieves(offer, session) and identical(@matches.get(offer.id), offer)
  }

  for _, found in @matches {
    if found.would_replace(session) { return found }
  }

  none
}

pub fn Board.relief_offers(self) -> List<Match> {
  @matches.values().filter(found => not found.is_session() and found.handover is not none)
}

// Returns true if this person might be next, should this offer of relief fall through.
pub fn Match.may_hold_up(self, post: Post) -> Bool {
  not post.is_caller() and posts.obstacle(@parties.caller, post) is none
}

pub fn Board.offers_ahead_of(self, name: Name) -> List<Match> {
  post = @waiting.get(name) else return []
  @relief_offers().filter(offer => offer.may_hold_up(post))
}

// Asks for a replacement. Repeating it changes nothing.
pub fn Board.relieve(edit self, name: Name, now: Moment) {
  claim succeeds
    == ((old self).session_of(name) is some(own) and own.parties.caller.profile.name != name)
  claim if succeeds and @session_of(name) is some(own) {
    was = (old self).relief_of(own.id)
    added = if is_requested(was, name) { [] } else { [Request { leaver: name, since: now }] }
    @relief_of(own.id).requests == was.requests + added
  }

  session = @session_of(name) else fail Refusal.not_interpreting(name)
  if session.parties.caller.name() == name { fail Refusal.not_interpreting(name) }
  var asked = @relief_of(session.id)
  if asked.has_request(name) { return }
  asked.requests.push(Request { leaver: name, since: now })
  @reliefs[session.id] = asked
}

// Withdraws a request for relief, and calls off its offer.
pub fn Board.stay(edit self, name: Name) {
  claim succeeds == old (@session_of(name) is some(own) and is_requested(@relief_of(own.id), name))
  claim if @session_of(name) is some(own) { not is_requested(@relief_of(own.id), name) }
  claim if succeeds {
    every id, found in old @matches {
      @matches.has(id) == (found.started is not none or found.handover?.leaver != name)
    }
  }

  session = @session_of(name) else fail Refusal.no_request(name)
  asked = @relief_of(session.id)
  if not asked.has_request(name) { fail Refusal.no_request(name) }
  @reliefs[session.id] = asked.without_request(name)
  @matches.retain((_, found) => found.is_session() or found.handover?.leaver != name)
}

// Returns an offer for the earliest caller's session, of those that can be relieved now.
fn Board.next_relief(self, free: [Post]) -> Match? {
  offers = @reliefs.keys().filter_map(id => @relief_for(@matches[id], free))
  try offers.min_by(offer => offer.parties.caller.place)
}

fn Board.relief_for(self, session: Match, free: [Post]) -> Match? {
  handover = try @relief_of(session.id).next_handover(session.id, session.parties, free)
  if @offer_for(session.id) is not none { return none }
  Match {
    id: @last_id + 1,
    parties: handover.applied_to(session.parties),
    confirmed: need_no_asking(session.parties, handover.leaver),
    handover,
  }
}

// Returns those who stay and posted without --ask. They count as having confirmed.
fn need_no_asking(parties: Parties, leaver: Name) -> Set<Name> {
  Set.of(
    parties.posts()
      .filter(post => post.name() != leaver and not post.profile.asks)
      .map(post => post.name())
  )
}

// The rules are stated again below for the claims, and call none of the code above.

spec fn interprets(parties: Parties, name: Name) -> Bool {
  any member in parties.interpreters { member.profile.name == name }
}

spec fn relieves(found: Match, session: Int) -> Bool {
  found.started is none and found.handover is some(handover) and handover.replaces == session
}

spec fn has_no_offer(matches: Map<Int, Match>, session: Int) -> Bool {
  every _, found in matches { not relieves(found, session) }
}
