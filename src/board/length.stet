// How the board corrects the length of an appointment.
part of board

// Gives a caller's post or session a new length, and calls off any offer that can't take it.
pub fn Board.set_length(edit self, name: Name, minutes: Minutes) {
  claim succeeds
    == old (@waiting.get(name)?.profile.role is some(:caller(_))
      or (@session_of(name) is some(own)
        and own.parties.caller.profile.name == name
        and (minutes <= 60 or own.parties.interpreters.size == 2)))

  // Nothing changes but this caller's length, and an offer of theirs that can't stand.
  claim if succeeds {
    every other, was in old @waiting {
      @waiting.get(other) == if other == name { with_length(was, minutes) } else { was }
    }
  }

  claim if succeeds { are_corrected(old @matches, @matches, name, minutes) }

  // Nobody loses their place, and no session ends or loses a party.
  claim every other, was in old @waiting {
    @waiting.get(other) is some(now) and now.place == was.place and now.since == was.since
  }

  claim every id, was in old @matches {
    was.started is none
      or (@matches.get(id) is some(now)
        and now.started == was.started
        and now.parties.interpreters == was.parties.interpreters
        and now.parties.caller.profile.name == was.parties.caller.profile.name
        and place_of(now.parties.caller) == place_of(was.parties.caller))
  }

  if edit @waiting.get(name) is some(post) {
    if not post.is_caller() { fail Refusal.not_caller(name) }
    post.profile.role = :caller(minutes)
  } else {
    session = @session_of(name) else fail Refusal.unknown(name)
    if session.parties.caller.name() != name { fail Refusal.not_caller(name) }
    if posts.team_size_for(minutes) > session.parties.interpreters.size {
      fail Refusal.too_long(session.id)
    }
  }

  correct_matches(edit @matches, name, minutes)
}

fn correct_matches(edit matches: Map<Int, Match>, name: Name, minutes: Minutes) {
  claim are_corrected(old matches, matches, name, minutes)
  claim every id, now in matches {
    (old matches).get(id) is some(was)
      and if was.parties.caller.profile.name == name {
        may_stand(was, minutes) and is_corrected(was, now, minutes)
      } else {
        identical(now, was)
      }
  }

  matches.retain((_, found) => found.parties.caller.name() != name or found.can_take(minutes))
  spec standing = matches
  for _, edit found in matches {
    invariant every id, was in standing {
      matches.get(id) is some(now)
        and if _rest.has(id) or was.parties.caller.profile.name != name {
          identical(now, was)
        } else {
          is_corrected(was, now, minutes)
        }
    }

    if found.parties.caller.name() == name { found.set_length(minutes) }
  }
}

pub fn Match.minutes(self) -> Minutes {
  :caller(minutes) = @parties.caller.profile.role else panic("a match on the board has a caller")
  minutes
}

fn Match.can_take(self, minutes: Minutes) -> Bool {
  claim result == may_stand(self, minutes)

  if @is_session() or minutes == @minutes() { return true }

  // An interpreter with --ask answers for the length that the offer showed.
  if @handover is some(handover) { return not handover.newcomer.profile.asks }
  team = @parties.interpreters
  team.all(member => not member.profile.asks) and team.size == posts.team_size_for(minutes)
}

fn Match.set_length(edit self, minutes: Minutes) {
  claim is_corrected(old self, self, minutes)

  if minutes == @minutes() { return }
  if @is_session() and @minutes_at_start is none { @minutes_at_start = @minutes() }
  @parties.caller.profile.role = :caller(minutes)
}

// Returns the session with the length that it started with, so that a slow party gets the same
// record as the others.
pub fn Match.as_started(self) -> Match {
  claim result.parties.caller.profile.role == first_role(self)
  claim if is_real(self) { is_real(result) }

  var session = copy self
  if @minutes_at_start is some(minutes) { session.parties.caller.profile.role = :caller(minutes) }
  session
}

// The rules are stated again below for the claims, and call none of the code above.

spec fn first_role(found: Match) -> Role {
  if found.minutes_at_start is some(minutes) { return :caller(minutes) }
  found.parties.caller.profile.role
}

spec fn suits_first_length(found: Match) -> Bool {
  :caller(minutes) = first_role(found) else return false
  size = found.parties.interpreters.size
  (found.started is not none or found.minutes_at_start is none)
    and if minutes > 60 { size == 2 } else { size == 1 or found.handover is not none }
}

spec fn with_length(post: Post, minutes: Minutes) -> Post {
  Post { ..post, profile: Profile { ..post.profile, role: :caller(minutes) } }
}

spec fn may_stand(found: Match, minutes: Minutes) -> Bool {
  if found.started is not none or found.parties.caller.profile.role == :caller(minutes) {
    return true
  }

  if found.handover is some(handover) { return not handover.newcomer.profile.asks }
  team = found.parties.interpreters
  team.size == (if minutes <= 60 { 1 } else { 2 })
    and every member in team { not member.profile.asks }
}

spec fn is_corrected(was: Match, now: Match, minutes: Minutes) -> Bool {
  if was.parties.caller.profile.role == :caller(minutes) { return identical(now, was) }
  parties = Parties { ..was.parties, caller: with_length(was.parties.caller, minutes) }
  identical(now, Match { ..was, parties, minutes_at_start: now.minutes_at_start })
    and if was.started is none {
      now.minutes_at_start == was.minutes_at_start
    } else {
      first_role(now) == first_role(was)
    }
}

spec fn are_corrected(
  before: Map<Int, Match>,
  after: Map<Int, Match>,
  name: Name,
  minutes: Minutes,
) -> Bool {
  every id, was in before {
    if was.parties.caller.profile.name != name {
      identical(after.get(id), was)
    } else if may_stand(was, minutes) {
      after.get(id) is some(now) and is_corrected(was, now, minutes)
    } else {
      not after.has(id)
    }
  }
}
