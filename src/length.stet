// How the board corrects the length of an appointment.
part of board

// Gives a caller's post or session a new length, and calls off any offer that can't take it.
pub fn Board.set_length(edit self, name: Name, minutes: Minutes) {
  if edit @waiting.get(name) is some(post) {
    if not post.is_caller() { fail Refusal.not_caller(name) }
    post.profile.role = :caller(minutes)
  } else {
    session = @session_of(name) else fail Refusal.unknown(name)
    if session.parties.caller.name() != name { fail Refusal.not_caller(name) }
    if posts.team_size_for(minutes) > session.parties.interpreters.size {
      fail Refusal.too_long(session.id)
    }
  }

  @matches.retain((_, found) => found.parties.caller.name() != name or found.can_take(minutes))
  for _, edit found in @matches {
    if found.parties.caller.name() == name { found.set_length(minutes) }
  }
}

pub fn Match.minutes(self) -> Minutes {
  :caller(minutes) = @parties.caller.profile.role else panic("a match on the board has a caller")
  minutes
}

fn Match.can_take(self, minutes: Minutes) -> Bool {
  if @is_session() or minutes == @minutes() { return true }

  // An interpreter with --ask answers for the length that the offer showed.
  if @newcomers().any(post => not post.is_caller() and post.profile.asks) { return false }
  @handover is not none or posts.team_size_for(minutes) == @parties.interpreters.size
}

fn Match.set_length(edit self, minutes: Minutes) {
  if minutes == @minutes() { return }
  if @is_session() and @minutes_at_start is none { @minutes_at_start = @minutes() }
  @parties.caller.profile.role = :caller(minutes)
}

// Returns the session with the length that it started with, so that a slow party gets the same
// record as the others.
pub fn Match.as_started(self) -> Match {
  var session = copy self
  if @minutes_at_start is some(minutes) { session.parties.caller.profile.role = :caller(minutes) }
  session
}

// The rules are stated again below for the claims, and call none of the code above.

spec fn first_role(found: Match) -> Role {
  if found.minutes_at_start is some(minutes) { return :caller(minutes) }
  found.parties.caller.profile.role
}

spec fn suits_first_length(found: Match) -> Bool {
  :caller(minutes) = first_role(found) else return false
  size = found.parties.interpreters.size
  (found.started is not none or found.minutes_at_start is none)
    and if minutes > 60 { size == 2 } else { size == 1 or found.handover is not none }
}
