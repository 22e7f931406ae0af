// Requests to replace an interpreter in a session, and who may take over.
import ./matching { Parties, heeds_exclusions, is_sound, may_serve, may_work_together }
import ./names { Name }
import ./posts { Obstacle, Post, in_conflict, no_conflict }

pub data Request { leaver: Name, since: Moment }

// What's kept for an appointment once someone has asked for relief from it.
pub data Relief {
  // In the order in which they were made.
  requests: List<Request> = [],
  // Neither of these is offered the appointment again, even after posting anew.
  declined: List<Name> = [],
  relieved: List<Name> = [],
  // The offer that each of these parties left unanswered. There's no other until all have resumed.
  missed_offers: Map<Name, Int> = Map(),
}

pub data Handover { replaces: Int, leaver: Name, newcomer: Post }

pub fn Relief.has_request(self, name: Name) -> Bool {
  claim result == is_requested(self, name)

  @requests.any(request => request.leaver == name)
}

pub fn Relief.without_request(self, name: Name) -> Relief {
  claim every other: Name {
    is_requested(result, other) == (other != name and is_requested(self, other))
  }

  Relief { ..self, requests: @requests.filter(request => request.leaver != name) }
}

// Returns what carries over to the next session.
pub fn Relief.after(self, handover: Handover) -> Relief {
  claim carries_over(self, handover.leaver, result)

  Relief { ..@without_request(handover.leaver), relieved: @relieved + [handover.leaver] }
}

// Returns the first reason why this interpreter can't take over from the leaver.
pub fn Relief.obstacle(self, parties: Parties, leaver: Name, interpreter: Post) -> Obstacle? {
  claim (result is none) == fits_in(self, parties, leaver, interpreter)

  if posts.obstacle(parties.caller, interpreter) is some(found) { return found }
  if parties.interpreters.any(
    other => other.name() != leaver and not matching.can_pair(other, interpreter)
  ) {
    return :conflict
  }

  if @declined.has(interpreter.name()) { return :declined }
  if @relieved.has(interpreter.name()) { return :relieved }
  none
}

// An earlier version may have missed a conflict with the colleague. A new match mustn't repeat it.
pub fn would_keep_conflict(parties: Parties, leaver: Name) -> Bool {
  claim result == not are_clear_without(parties, leaver)

  parties.interpreters.any(other => other.name() != leaver and in_conflict(parties.caller, other))
}

// Returns the interpreter who has been free longest, of those who can take over from the leaver.
pub fn Relief.find_newcomer(self, parties: Parties, leaver: Name, free: [Post]) -> Post? {
  claim (result is not none) == can_be_replaced(self, parties, leaver, free)
  claim if result is some(newcomer) { is_longest_free(self, parties, leaver, newcomer, free) }

  if would_keep_conflict(parties, leaver) { return none }
  free
    .filter(post => not post.is_caller() and @obstacle(parties, leaver, post) is none)
    .min_by(post => post.place)
}

// Serves the earliest of a session's requests that can be served.
pub fn Relief.next_handover(self, id: Int, parties: Parties, free: [Post]) -> Handover? {
  claim (result is not none) == can_be_relieved(self, parties, free)
  claim if result is some(handover) {
    handover.replaces == id and is_next(handover, self, parties, free)
  }

  if not @missed_offers.is_empty() { return none }
  for request in @requests {
    if @find_newcomer(parties, request.leaver, free) is some(newcomer) {
      return Handover { replaces: id, leaver: request.leaver, newcomer }
    }
  }

  none
}

// Returns the parties with the newcomer in the leaver's position.
pub fn Handover.applied_to(self, parties: Parties) -> Parties {
  claim is_handed_over(self, parties, result)

  Parties {
    ..parties,
    interpreters: parties.interpreters.map(member => if member.name() == @leaver {
      @newcomer
    } else {
      member
    }),
  }
}

pub proof fn handover_keeps_rules(
  handover: Handover,
  asked: Relief,
  before: Parties,
  after: Parties,
) {
  require is_sound(before) and is_handed_over(handover, before, after)
  require any member in before.interpreters { member.profile.name == handover.leaver }
  require may_replace(asked, before, handover.leaver, handover.newcomer)
  claim is_sound(after) and heeds_exclusions(after) and after.interpreters.has(handover.newcomer)
}

// The rules are stated again below for the claims, and call none of the code above.

pub spec fn is_requested(asked: Relief, name: Name) -> Bool {
  any request in asked.requests { request.leaver == name }
}

pub spec fn rules_out_as_many(before: Relief, after: Relief) -> Bool {
  (every name in before.declined { after.declined.has(name) })
    and every name in before.relieved { after.relieved.has(name) }
}

pub spec fn carries_over(before: Relief, leaver: Name, after: Relief) -> Bool {
  rules_out_as_many(before, after)
    and after.relieved.has(leaver)
    and (every request in before.requests {
      request.leaver == leaver or after.requests.has(request)
    })
    and every request in after.requests {
      request.leaver != leaver and before.requests.has(request)
    }
}

spec fn fits_in(asked: Relief, parties: Parties, leaver: Name, post: Post) -> Bool {
  posts.suits(parties.caller, post)
    and not asked.declined.has(post.profile.name)
    and not asked.relieved.has(post.profile.name)
    and every other in parties.interpreters {
      other.profile.name == leaver or may_work_together(other, post)
    }
}

spec fn are_clear_without(parties: Parties, leaver: Name) -> Bool {
  every other in parties.interpreters {
    other.profile.name == leaver or no_conflict(parties.caller, other)
  }
}

pub spec fn may_replace(asked: Relief, parties: Parties, leaver: Name, post: Post) -> Bool {
  post.profile.role is :interpreter
    and fits_in(asked, parties, leaver, post)
    and are_clear_without(parties, leaver)
}

spec fn can_be_replaced(asked: Relief, parties: Parties, leaver: Name, free: [Post]) -> Bool {
  any post in free { may_replace(asked, parties, leaver, post) }
}

pub spec fn can_be_relieved(asked: Relief, parties: Parties, free: [Post]) -> Bool {
  asked.missed_offers.is_empty()
    and any request in asked.requests { can_be_replaced(asked, parties, request.leaver, free) }
}

spec fn is_longest_free(
  asked: Relief,
  parties: Parties,
  leaver: Name,
  newcomer: Post,
  free: [Post],
) -> Bool {
  free.has(newcomer) and may_replace(asked, parties, leaver, newcomer) and every post in free {
    not may_replace(asked, parties, leaver, post) or newcomer.place <= post.place
  }
}

// No earlier request can be served, and nobody who could serve this one has been free longer.
pub spec fn is_next(handover: Handover, asked: Relief, parties: Parties, free: [Post]) -> Bool {
  is_longest_free(asked, parties, handover.leaver, handover.newcomer, free)
    and any at in 0..asked.requests.size {
      asked.requests[at].leaver == handover.leaver and every earlier in asked.requests[..at] {
        not can_be_replaced(asked, parties, earlier.leaver, free)
      }
    }
}

// The newcomer is in the leaver's position, and everyone else is where they were.
pub spec fn is_handed_over(handover: Handover, before: Parties, after: Parties) -> Bool {
  after.caller == before.caller
    and after.interpreters.size == before.interpreters.size
    and every at in 0..before.interpreters.size {
      was = before.interpreters[at]
      after.interpreters[at]
        == if was.profile.name == handover.leaver { handover.newcomer } else { was }
    }
}
