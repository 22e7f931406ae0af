// Everything that the processes share: who is waiting, and the offers and sessions among them. It
// knows nothing about files or processes, so its rules can be proved.
part board/answers, board/fairness, board/follower_trails, board/length
part board/offers, board/places, board/relief, board/standings

import json { Json }
import time
import ./matching { Parties, can_be_served, has_waited_longest, heeds_exclusions, is_sound }
import ./names { Name }
import ./posts { Minutes, Post, Profile, Role, WaiterId }
import ./relief_matching { Handover, Relief, Request, can_be_relieved, is_requested }
import ./trails { Ending, Trail, has_moved_on }

// An offer, until the last party confirms it. From then on it's a session, with the same id.
pub data Match {
  id: Int,
  parties: Parties,
  confirmed: Set<Name> = Set(),
  started: Moment? = none,
  // This is none for an appointment's first match.
  handover: Handover? = none,
  // This is none unless the length has been corrected since the session started.
  minutes_at_start: Minutes? = none,
}

pub fn Match.is_session(self) -> Bool { @started is not none }

// Returns true if this is an open offer of relief for that session.
pub fn Match.would_replace(self, id: Int) -> Bool { @started is none and @handover?.replaces == id }

// Returns the posts that this match takes from the queue. It's only their processes that it
// concerns, since any other party's is still owed the record of an earlier session.
pub fn Match.posts_from_queue(self) -> List<Post> {
  if @handover is some(handover) { [handover.newcomer] } else { @parties.posts() }
}

pub fn Match.unconfirmed(self) -> List<Post> {
  claim every post in result {
    includes(@parties, post.profile.name) and not @confirmed.has(post.profile.name)
  }

  claim result.is_empty() == all_confirmed(self)
  claim @confirmed.has(@parties.caller.profile.name) or result.has(@parties.caller)
  claim every member in @parties.interpreters {
    @confirmed.has(member.profile.name) or result.has(member)
  }

  @parties.posts().filter(post => not @confirmed.has(post.name()))
}

// An offer stays open for as long as its slowest party has asked for.
pub fn Match.time_to_answer(self) -> Duration {
  var longest = 0s
  for post in @parties.posts() { longest = max(longest, post.profile.answer_within) }
  longest
}

// The place of someone whose partner canceled their session. It's theirs when they post again.
pub data KeptPlace { place: Int, since: Moment, is_caller: Bool }

// The claims below are grouped by rule. A saved board is tested against those that aren't about
// methods, and the message for a damaged one comes from the first that it breaks.
pub type Board {
  // A post stays here during an offer, so an offer that falls through can't cost anyone a place.
  pub readonly waiting: Map<Name, Post> = Map(),
  pub readonly matches: Map<Int, Match> = Map(),
  pub readonly kept_places: Map<Name, KeptPlace> = Map(),
  // By the id of the appointment's current session.
  reliefs: Map<Int, Relief> = Map(),
  // The earliest that offers of relief lapse, as deadlines.stet explains. No offer outlasts a
  // reboot, and an entry for one that has closed means nothing.
  pub readonly deadlines: Map<Int, time.Seconds> = Map(),
  pub readonly followers: Map<WaiterId, Trail> = Map(),
  // Sessions that are over, but whose record a waiter or a follower may not have collected yet.
  finished: Map<Int, Match> = Map(),
  // The processes whose waits have been canceled, until they exit.
  canceled: Set<WaiterId> = Set(),
  last_place: Int = 0,
  last_id: Int = 0,
}
  // --- Places and ids are given out in order ---
  claim every name, post in @waiting { post.profile.name == name and post.place <= @last_place }
  claim every _, kept in @kept_places { kept.place <= @last_place }
  claim every id, found in @matches {
    found.id == id
      and id <= @last_id
      and found.parties.caller.place <= @last_place
      and every member in found.parties.interpreters { member.place <= @last_place }
  }
  // An id is never used again, so a late answer can't count for a newer offer.
  claim every method {
    @last_id >= old @last_id
      and every id, _ in @matches { (old @matches).has(id) or id > old @last_id }
  }

  // --- Nobody is in two sessions, or has two offers ---
  // Two matches share a party only if one is a session and the other would replace it.
  // allow(slow-guard): there's at most one match for each interpreter who is at work.
  claim every id, one in @matches {
    every other_id, other in @matches {
      id == other_id
        or are_apart(one.parties, other.parties)
        or relieves(one, other_id)
        or relieves(other, id)
    }
  }

  // --- No caller is left short of an interpreter ---
  // While relief is on offer, the session goes on. The offer replaces one interpreter, who asked.
  claim every _, found in @matches {
    found.started is not none or answers_request(found, @matches, @reliefs)
  }
  // A session stays exactly as it is until it's ended, canceled, handed over or given a new length.
  claim every method except [end_session, cancel, confirm, set_length] {
    every id, found in old @matches { found.started is none or identical(@matches.get(id), found) }
  }
  // So no caller is left short. Each is still in a session, and every session has a full team.
  // set_length changes the caller's post, so it claims this in its own words.
  claim every method except [end_session, cancel, set_length] {
    every _, was in old @matches {
      was.started is none or any _, now in @matches {
        now.started is not none and now.parties.caller == was.parties.caller
      }
    }
  }

  // --- No match ignores a requirement or a conflict ---
  // Every match has a full team, with the right languages and specialties, and no party has
  // excluded another's exact name. Accents are left to make_offers and drop_conflicts.
  claim every _, found in @matches { is_sound(found.parties) }
  // A team suits the length that it started with too, and had no spare unless it took over.
  claim every _, found in @matches { suits_first_length(found) }
  claim every _, found in @finished { suits_first_length(found) }
  // Nobody interprets for themselves.
  claim every _, found in @matches {
    every member in found.parties.interpreters {
      member.profile.name != found.parties.caller.profile.name
    }
  }

  // --- An offer is fair, and needs every confirmation ---
  // Every party to a session has confirmed it.
  claim every _, found in @matches { found.started is none or all_confirmed(found) }
  // There's no way to make an offer but by these two, which claim that theirs are fair.
  claim every method except [make_offer, make_offers] {
    every id, _ in @matches { (old @matches).has(id) }
  }
  // An offer stays open until one of these calls it off. They say when they do.
  claim every method except [
    decline,
    lapse,
    withdraw,
    cancel,
    drop_dead,
    drop_conflicts,
    end_session,
    stay,
    set_length,
  ] {
    every id, found in old @matches { found.started is not none or @matches.has(id) }
  }
  // Nothing but a confirmation or a new length changes an offer.
  claim every method except [confirm, set_length] {
    every id, found in old @matches { not @matches.has(id) or identical(@matches.get(id), found) }
  }

  // --- Nobody loses their place ---
  // Those whom an offer would take from the queue are still in it, and the parties to a session
  // have left it.
  claim every _, found in @matches {
    if found.started is none {
      all_queued(found, @waiting)
    } else {
      none_queued(found.parties, @waiting)
    }
  }
  // Nobody has two places, so using or giving up one of them can't leave another behind.
  claim every name, _ in @waiting { not @kept_places.has(name) }
  claim every _, found in @matches { none_kept(found.parties, @kept_places) }
  // Nobody loses their place but by starting a session, leaving or dying. Those methods say who.
  // set_length changes a profile, so it claims this in its own words.
  claim every method except [confirm, withdraw, cancel, drop_dead, set_length] {
    every name, post in old @waiting {
      @waiting.get(name) is some(now)
        and now.place == post.place
        and now.since == post.since
        and now.profile == post.profile
        and now.waiter == post.waiter
    }
  }
  // Nobody gets a place but by joining.
  claim every method except [join] {
    every name, _ in @waiting { (old @waiting).has(name) }
  }
  // Nobody is passed over, or freed from that, but by the first three. They say who.
  claim every method except [decline, lapse, resume, set_length] {
    every name, post in old @waiting { not @waiting.has(name) or @waiting.get(name) == post }
  }
  // A kept place stays until its owner posts or cancels.
  claim every method except [join, cancel] { identical(@kept_places, old @kept_places) }

  // --- Every party gets the same record ---
  // A record that's collected late is that of a real session, and its id is no other match's.
  claim every id, found in @finished {
    found.id == id
      and id <= @last_id
      and not @matches.has(id)
      and found.started is not none
      and all_confirmed(found)
      and is_sound(found.parties)
  }
  // A record that hasn't been collected stays until drop_dead finds all of its parties dead.
  claim every method except [drop_dead] {
    every id, found in old @finished { identical(@finished.get(id), found) }
  }
  // A session that's over is kept as finished, so that a slow party gets the same record as the
  // others.
  claim every method {
    every id, found in old @matches {
      found.started is none or @matches.has(id) or identical(@finished.get(id), found)
    }
  }

  // --- Requests for relief, and who is ruled out of them, aren't forgotten ---
  // Each request is from an interpreter who is still in the session.
  claim every id, asked in @reliefs {
    @matches.get(id) is some(session)
      and session.started is not none
      and every request in asked.requests { interprets(session.parties, request.leaver) }
  }
  // Only these touch a request or a pause, so a death or a reboot doesn't.
  claim every method except [relieve, stay, decline, lapse, resume, confirm, end_session, cancel] {
    identical(@reliefs, old @reliefs)
  }
  // A request stands for as long as its session does, unless it's withdrawn.
  claim every method except [stay] {
    every id, was in old @reliefs {
      not @matches.has(id)
        or (@reliefs.get(id) is some(now)
          and every request in was.requests { now.requests.has(request) })
    }
  }
  // Whoever has been ruled out of a session stays ruled out.
  claim every method {
    every id, was in old @reliefs {
      not @matches.has(id)
        or (@reliefs.get(id) is some(now) and relief_matching.rules_out_as_many(was, now))
    }
  }

  // --- A follower misses no record ---
  // Every record that a follower is owed can be had.
  claim every _, trail in @followers { is_on_record(trail, @matches, @finished) }

  // --- Nothing is canceled or changed by mistake ---
  // Only a cancel marks a wait as canceled, and only its process's end clears that. They say whose.
  claim every method except [cancel, drop_dead] { identical(@canceled, old @canceled) }
  // A refusal changes nothing.
  claim every method {
    if fails { identical(self, old self) }
  }

pub Board is Json { is_saved = true }

pub type Refusal =
  | already_waiting(Name)
  | in_session(Name, Int)
  | no_offer(Name, Int)
  | no_session(Int)
  | not_waiting(Name)
  | not_in_session(Name)
  | not_interpreting(Name)
  | not_caller(Name)
  | too_long(session: Int)
  | no_request(Name)
  | unknown(Name)

pub fn Board.new() -> Board { Board {} }

// No amount of use counts this high, and counting on from here could overflow.
pub fn Board.has_impossible_count(self) -> Bool { max(@last_place, @last_id) > Int.max_value() / 2 }

pub fn Board.match_of(self, name: Name) -> read Match? {
  claim (result is none) == is_unmatched(@matches, name)
  claim if result is some(own) {
    includes(own.parties, name) and identical(@matches.get(own.id), own)
  }

  for _, found in @matches {
    if found.parties.has(name) { return found }
  }

  none
}

pub fn Board.session_of(self, name: Name) -> Match? {
  claim if result is some(own) {
    own.started is not none and includes(own.parties, name) and identical(@matches.get(own.id), own)
  }

  claim every _, found in @matches {
    if found.started is not none and includes(found.parties, name) { identical(result, found) }
  }

  for _, found in @matches {
    if found.is_session() and found.parties.has(name) { return found }
  }

  none
}

// Returns the offer or session that a Standing names.
pub fn Board.find(self, id: Int) -> read Match {
  claim identical(@matches.get(id) else @finished.get(id), result)

  @matches.get(id) else @finished.get(id) else panic("a standing names a match on its own board")
}

// Returns every name on the board, whether of a person, a language or a specialty.
pub fn Board.names(self) -> Set<Name> {
  var names = Set.of(@kept_places.keys())
  for _, post in @waiting { names.extend(post.names()) }
  for found in @matches.values() + @finished.values() {
    for post in found.parties.posts() { names.extend(post.names()) }
  }

  for _, asked in @reliefs { names.extend(asked.declined + asked.relieved) }
  names
}

// Returns the people who could be given an offer now.
pub fn Board.free(self) -> List<Post> {
  claim every post in result {
    @waiting.get(post.profile.name) == post
      and post.missed_offer is none
      and is_unmatched(@matches, post.profile.name)
  }

  claim every name, post in @waiting {
    if post.missed_offer is none and is_unmatched(@matches, name) { result.has(post) }
  }

  @waiting.values().filter(post => post.missed_offer is none and @match_of(post.name()) is none)
}

// The rules are stated again below for the claims, and call none of the code above.

spec fn includes(parties: Parties, name: Name) -> Bool {
  parties.caller.profile.name == name
    or any member in parties.interpreters { member.profile.name == name }
}

spec fn are_apart(one: Parties, other: Parties) -> Bool {
  not includes(other, one.caller.profile.name)
    and every member in one.interpreters { not includes(other, member.profile.name) }
}

spec fn all_confirmed(found: Match) -> Bool {
  found.confirmed.has(found.parties.caller.profile.name)
    and every member in found.parties.interpreters { found.confirmed.has(member.profile.name) }
}

// A match that anyone may be given a record of.
pub spec fn is_real(found: Match) -> Bool {
  found.started is not none
    and all_confirmed(found)
    and is_sound(found.parties)
    and suits_first_length(found)
}

spec fn is_queued(post: Post, waiting: Map<Name, Post>) -> Bool {
  waiting.get(post.profile.name) is some(own)
    and own.waiter == post.waiter
    and own.place == post.place
    and own.missed_offer is none
}

spec fn all_queued(found: Match, waiting: Map<Name, Post>) -> Bool {
  if found.handover is some(handover) { return is_queued(handover.newcomer, waiting) }
  parties = found.parties
  is_queued(parties.caller, waiting)
    and every member in parties.interpreters { is_queued(member, waiting) }
}

spec fn none_queued(parties: Parties, waiting: Map<Name, Post>) -> Bool {
  not waiting.has(parties.caller.profile.name)
    and every member in parties.interpreters { not waiting.has(member.profile.name) }
}

spec fn none_kept(parties: Parties, kept_places: Map<Name, KeptPlace>) -> Bool {
  not kept_places.has(parties.caller.profile.name)
    and every member in parties.interpreters { not kept_places.has(member.profile.name) }
}

spec fn is_unmatched(matches: Map<Int, Match>, name: Name) -> Bool {
  every _, found in matches { not includes(found.parties, name) }
}
