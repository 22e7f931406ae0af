// How the board relieves an interpreter without ending the appointment.
part of board

pub fn Board.relief_of(self, id: Int) -> Relief { @reliefs.get(id) else Relief {} }

pub fn Board.offer_for(self, session: Int) -> read Match? {
  claim (result is none) == has_no_offer(@matches, session)
  claim if result is some(offer) {
    relieves(offer, session) and identical(@matches.get(offer.id), offer)
  }

  for _, found in @matches {
    if found.would_replace(session) { return found }
  }

  none
}

pub fn Board.relief_offers(self) -> List<Match> {
  @matches.filter_map((_, found) => if found.is_session() or found.handover is none {
    none
  } else {
    found
  })
}

// Returns true if this person might be next, should this offer of relief fall through.
pub fn Match.may_hold_up(self, post: Post) -> Bool {
  not post.is_caller() and posts.obstacle(@parties.caller, post) is none
}

pub fn Board.offers_ahead_of(self, name: Name) -> List<Match> {
  post = @waiting.get(name) else return []
  @relief_offers().filter(offer => offer.may_hold_up(post))
}

// Gives each open offer of relief a deadline. Returns false if they all had one.
pub fn Board.set_deadlines(edit self, uptime: Duration) -> Bool {
  untimed = @relief_offers().filter(offer => not @deadlines.has(offer.id))
  if untimed.is_empty() { return false }
  open = @relief_offers().map(offer => offer.id)
  @deadlines.retain((id, _) => open.has(id))
  for offer in untimed { @deadlines[offer.id] = uptime + offer.time_to_answer() }
  true
}

// Asks for a replacement. Repeating it changes nothing.
pub fn Board.relieve(edit self, name: Name, now: Moment) {
  claim succeeds
    == ((old self).session_of(name) is some(own) and own.parties.caller.profile.name != name)
  claim if succeeds and @session_of(name) is some(own) {
    was = (old self).relief_of(own.id)
    added = if is_requested(was, name) { [] } else { [Request { leaver: name, since: now }] }
    @relief_of(own.id).requests == was.requests + added
  }

  session = @session_of(name) else fail Refusal.not_interpreting(name)
  if session.parties.caller.name() == name { fail Refusal.not_interpreting(name) }
  var asked = @relief_of(session.id)
  if asked.has_request(name) { return }
  asked.requests.push(Request { leaver: name, since: now })
  @reliefs[session.id] = asked
}

// Withdraws a request for relief, and calls off its offer.
pub fn Board.stay(edit self, name: Name) {
  claim succeeds == old (@session_of(name) is some(own) and is_requested(@relief_of(own.id), name))
  claim if @session_of(name) is some(own) { not is_requested(@relief_of(own.id), name) }
  claim if succeeds {
    every id, found in old @matches {
      @matches.has(id) == (found.started is not none or found.handover?.leaver != name)
    }
  }

  session = @session_of(name) else fail Refusal.no_request(name)
  asked = @relief_of(session.id)
  if not asked.has_request(name) { fail Refusal.no_request(name) }
  @reliefs[session.id] = asked.without_request(name)
  @matches.retain((_, found) => found.is_session() or found.handover?.leaver != name)
  prove every id, found in old @matches {
    found.started is none or identical(@matches.get(id), found)
  }

  prove every id, found in @matches { identical((old @matches).get(id), found) }
  prove every id, was in old @reliefs {
    @reliefs.get(id) is some(now) and every other: Name {
      other == name or not is_requested(was, other) or is_requested(now, other)
    }
  }
}

// Returns an offer for the earliest caller's session, of those that can be relieved now.
fn Board.next_relief(self, free: [Post]) -> Match? {
  proved require are_free(free, self)
  claim (result is none) == nobody_can_be_relieved(self, free)
  claim if result is some(offer) {
    offer.handover is not none and can_be_added(offer, self) and heeds_requests(offer, free, self)
  }

  var best: Match? = none
  for id, _ in @reliefs {
    invariant if best is some(found) {
      found.handover is not none
        and can_be_added(found, self)
        and serves_next_request(found, free, self)
    }

    invariant every done, _ in @reliefs {
      _rest.has(done)
        or not awaits_relief(done, @last_id + 1, self, free)
        or (best is some(found)
          and found.parties.caller.place <= @matches[done].parties.caller.place)
    }

    offer = @relief_for(id, free) else continue
    if best is some(other) and other.parties.caller.place <= offer.parties.caller.place { continue }
    best = offer
  }

  best
}

fn Board.relief_for(self, id: Int, free: [Post]) -> Match? {
  proved require are_free(free, self) and @reliefs.has(id)
  claim (result is not none) == awaits_relief(id, @last_id + 1, self, free)
  claim if result is some(offer) {
    relieves(offer, id)
      and can_be_added(offer, self)
      and serves_next_request(offer, free, self)
      and offer.parties.caller == @matches[id].parties.caller
  }

  session = @matches[id]
  handover = try @reliefs[id].next_handover(id, session.parties, free)
  if @offer_for(id) is not none { return none }
  parties = handover.applied_to(session.parties)
  proof relief_matching.handover_keeps_rules(handover, @reliefs[id], session.parties, parties)
  Match {
    id: @last_id + 1,
    parties,
    confirmed: need_no_asking(session.parties, handover.leaver),
    handover,
  }
}

// Returns those who stay and posted without --ask. They count as having confirmed.
fn need_no_asking(parties: Parties, leaver: Name) -> Set<Name> {
  claim every name: Name {
    result.has(name) == (name != leaver and is_never_asked(parties, name))
  }

  Set.of(
    parties.posts()
      .filter(post => post.name() != leaver and not post.profile.asks)
      .map(post => post.name())
  )
}

fn missed_by_stayers(offer: Match, newcomer: Name) -> Map<Name, Int> {
  claim every name: Name {
    result.has(name) == (is_silent(offer, name) and name != newcomer)
  }

  var missed = Map<Name, Int>()
  silent = offer.unconfirmed()
  for at, post in silent {
    invariant every name: Name {
      missed.has(name)
        == (name != newcomer and any done in silent[..at] { done.profile.name == name })
    }

    if post.name() != newcomer { missed[post.name()] = offer.id }
  }

  missed
}

// The rules are stated again below for the claims, and call none of the code above.

spec fn interprets(parties: Parties, name: Name) -> Bool {
  any member in parties.interpreters { member.profile.name == name }
}

spec fn relieves(found: Match, session: Int) -> Bool {
  found.started is none and found.handover is some(handover) and handover.replaces == session
}

spec fn answers_request(offer: Match, matches: Map<Int, Match>, reliefs: Map<Int, Relief>) -> Bool {
  handover = offer.handover else return true
  matches.get(handover.replaces) is some(session)
    and session.started is not none
    and relief_matching.is_handed_over(handover, session.parties, offer.parties)
    and offer.parties.interpreters.has(handover.newcomer)
    and reliefs.get(handover.replaces) is some(asked)
    and is_requested(asked, handover.leaver)
}

spec fn has_no_offer(matches: Map<Int, Match>, session: Int) -> Bool {
  every _, found in matches { not relieves(found, session) }
}

spec fn is_never_asked(parties: Parties, name: Name) -> Bool {
  (parties.caller.profile.name == name and not parties.caller.profile.asks)
    or any member in parties.interpreters {
      member.profile.name == name and not member.profile.asks
    }
}

// Nobody counts as having confirmed a new offer, but someone who stays and posted without --ask.
spec fn presumes_rightly(offer: Match) -> Bool {
  every name in offer.confirmed {
    offer.handover is some(handover)
      and name != handover.newcomer.profile.name
      and is_never_asked(offer.parties, name)
  }
}

// The session had no offer before the one with this id, and one of its requests can be served.
spec fn awaits_relief(session: Int, id: Int, board: Board, free: [Post]) -> Bool {
  board.reliefs.get(session) is some(asked)
    and board.matches.get(session) is some(own)
    and can_be_relieved(asked, own.parties, free)
    and every earlier, found in board.matches { earlier >= id or not relieves(found, session) }
}

pub spec fn nobody_can_be_relieved(board: Board, free: [Post]) -> Bool {
  every session, _ in board.reliefs { not awaits_relief(session, board.last_id + 1, board, free) }
}

spec fn serves_next_request(offer: Match, free: [Post], board: Board) -> Bool {
  handover = offer.handover else return true
  board.reliefs.get(handover.replaces) is some(asked)
    and board.matches.get(handover.replaces) is some(session)
    and asked.missed_offers.is_empty()
    and relief_matching.is_next(handover, asked, session.parties, free)
}
