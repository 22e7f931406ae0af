// Everything that the processes share: who is waiting, and the offers and sessions among them. It
// knows nothing about files or processes, so its rules can be proved.
import json { Json }
import ./matching { Parties, can_be_served, is_sound }
import ./names { Name }
import ./posts { Post, Profile, WaiterId }

// An offer, until the last party confirms it. From then on it's a session, with the same id.
pub data Match { id: Int, parties: Parties, confirmed: Set<Name> = Set(), started: Moment? = none }

pub fn Match.is_session(self) -> Bool { @started is not none }

pub fn Match.unconfirmed(self) -> List<Post> {
  @parties.posts().filter(post => not @confirmed.has(post.name()))
}

pub type Board {
  // A post stays here during an offer, so an offer that falls through can't cost anyone a place.
  pub readonly waiting: Map<Name, Post> = Map(),
  pub readonly matches: Map<Int, Match> = Map(),
  last_place: Int = 0,
  last_id: Int = 0,
}
  claim every name, post in @waiting { post.profile.name == name and post.place <= @last_place }
  claim every id, found in @matches { found.id == id and id <= @last_id }
  // Nobody is in two sessions or offers.
  // allow(slow-guard): there's at most one match for each interpreter who is at work.
  claim every id, one in @matches {
    every other_id, other in @matches { id == other_id or are_apart(one.parties, other.parties) }
  }
  // Every match has a full team, with the right languages and specialties and no conflict.
  claim every _, found in @matches { is_sound(found.parties) }
  // Every party to a session has confirmed it.
  claim every _, found in @matches { found.started is none or all_confirmed(found) }

pub Board is Json { is_saved = true }

pub type Standing = queued | offered(id: Int) | matched(id: Int)
pub type Refusal = already_waiting(Name) | in_session(Name, Int) | no_offer(Name, Int)

pub fn Board.new() -> Board { Board {} }

pub fn Board.match_of(self, name: Name) -> read Match? {
  claim (result is none) == is_unmatched(@matches, name)
  claim if result is some(own) {
    includes(own.parties, name) and identical(@matches.get(own.id), own)
  }

  for _, found in @matches {
    if found.parties.has(name) { return found }
  }

  none
}

// Returns the people who could be given an offer now.
pub fn Board.free(self) -> List<Post> {
  claim every post in result {
    @waiting.get(post.profile.name) == post and is_unmatched(@matches, post.profile.name)
  }

  claim every name, post in @waiting {
    if is_unmatched(@matches, name) { result.has(post) }
  }

  @waiting.values().filter(post => @match_of(post.name()) is none)
}

// Returns where each process stands. One that isn't listed has nothing left to wait for.
pub fn Board.standings(self) -> Map<WaiterId, Standing> {
  var standings = Map<WaiterId, Standing>()
  for _, post in @waiting { standings[post.waiter] = :queued }
  for id, found in @matches {
    for post in found.parties.posts() {
      standings[post.waiter] = if found.is_session() { :matched(id) } else { :offered(id) }
    }
  }

  standings
}

// Puts someone at the back of the queue.
pub fn Board.join(edit self, profile: Profile, waiter: WaiterId) {
  claim every other, post in old @waiting { @waiting.get(other) == post }
  claim if succeeds {
    @waiting.get(profile.name) is some(own)
      and own.profile == profile
      and every _, post in old @waiting { post.place < own.place }
  }

  name = profile.name
  if @waiting.has(name) { fail Refusal.already_waiting(name) }
  if @match_of(name) is some(session) { fail Refusal.in_session(name, session.id) }
  @last_place += 1
  @waiting[name] = Post { profile, waiter, place: @last_place }
}

// Makes offers until nobody who is free can be served.
pub fn Board.make_offers(edit self) {
  claim nobody_can_be_served(@free())
  claim identical(@waiting, old @waiting)

  while @make_offer() {}
}

fn Board.make_offer(edit self) -> Bool {
  claim identical(@waiting, old @waiting)
  claim if not result { identical(self, old self) and nobody_can_be_served(@free()) }
  claim if result {
    @matches.get(@last_id) is some(offer) and is_fair(offer, (old self).free())
  }

  parties = matching.next_parties(@free()) else return false
  prove is_unmatched(@matches, parties.caller.profile.name)
  prove every member in parties.interpreters { is_unmatched(@matches, member.profile.name) }
  prove every _, other in @matches { are_apart(parties, other.parties) }
  prove every _, other in @matches { are_apart(other.parties, parties) }
  @last_id += 1
  @matches[@last_id] = Match { id: @last_id, parties }
  true
}

// The last confirmation starts the session. Repeating one changes nothing.
pub fn Board.confirm(edit self, name: Name, id: Int, now: Moment) {
  var offer = copy @matches.get(id) else fail Refusal.no_offer(name, id)
  if not offer.parties.has(name) { fail Refusal.no_offer(name, id) }
  if offer.is_session() { return }

  offer.confirmed.add(name)
  if offer.unconfirmed().is_empty() {
    offer.started = now
    @waiting.retain((waiter, _) => not offer.parties.has(waiter))
  }

  @matches[id] = offer
}

// Takes someone out of the queue, and calls off any offer that they have.
pub fn Board.withdraw(edit self, name: Name) {
  claim not @waiting.has(name)
  claim every other, post in old @waiting { other == name or @waiting.get(other) == post }
  claim every id, found in old @matches {
    @matches.has(id) == (found.started is not none or not includes(found.parties, name))
  }

  @waiting.swap_remove(name)
  @matches.retain((_, found) => found.is_session() or not found.parties.has(name))
}

// Withdraws the posts of processes that have ended. Sessions stay, since they outlive them.
pub fn Board.drop_dead(edit self, alive: Set<WaiterId>) {
  claim every _, post in @waiting { alive.has(post.waiter) }
  claim every name, post in old @waiting {
    if alive.has(post.waiter) { @waiting.get(name) == post }
  }

  claim every id, found in old @matches {
    @matches.has(id) == (found.started is not none or all_alive(found.parties, alive))
  }

  @waiting.retain((_, post) => alive.has(post.waiter))
  @matches.retain((_, found) => {
    found.is_session() or found.parties.posts().all(post => alive.has(post.waiter))
  })
}

// The rules are stated again below for the claims, and call none of the code above.

spec fn includes(parties: Parties, name: Name) -> Bool {
  parties.caller.profile.name == name
    or any member in parties.interpreters { member.profile.name == name }
}

spec fn are_apart(one: Parties, other: Parties) -> Bool {
  not includes(other, one.caller.profile.name)
    and every member in one.interpreters { not includes(other, member.profile.name) }
}

spec fn all_confirmed(found: Match) -> Bool {
  found.confirmed.has(found.parties.caller.profile.name)
    and every member in found.parties.interpreters { found.confirmed.has(member.profile.name) }
}

spec fn all_alive(parties: Parties, alive: Set<WaiterId>) -> Bool {
  alive.has(parties.caller.waiter)
    and every member in parties.interpreters { alive.has(member.waiter) }
}

spec fn is_unmatched(matches: Map<Int, Match>, name: Name) -> Bool {
  every _, found in matches { not includes(found.parties, name) }
}

spec fn nobody_can_be_served(free: [Post]) -> Bool {
  every post in free { not can_be_served(post, free) }
}

// The offer is new, is among people who were free, and passes over nobody who could be served.
spec fn is_fair(offer: Match, free: [Post]) -> Bool {
  offer.confirmed.is_empty()
    and free.has(offer.parties.caller)
    and (every member in offer.parties.interpreters { free.has(member) })
    and every post in free {
      if can_be_served(post, free) { offer.parties.caller.place <= post.place }
    }
}
