// How the board corrects the length of an appointment.
part of board

// Gives a waiting caller a new length, and calls off any offer that can't take it.
pub fn Board.set_length(edit self, name: Name, minutes: Minutes) {
  edit post = @waiting.get(name) else fail Refusal.not_waiting(name)
  if not post.is_caller() { fail Refusal.not_caller(name) }
  post.profile.role = :caller(minutes)

  @matches.retain((_, found) => found.parties.caller.name() != name or found.can_take(minutes))
  for _, edit found in @matches {
    if found.parties.caller.name() == name { found.parties.caller.profile.role = :caller(minutes) }
  }
}

pub fn Match.minutes(self) -> Minutes {
  :caller(minutes) = @parties.caller.profile.role else panic("a match on the board has a caller")
  minutes
}

fn Match.can_take(self, minutes: Minutes) -> Bool {
  if minutes == @minutes() { return true }

  // An interpreter with --ask answers for the length that the offer showed.
  if @newcomers().any(post => not post.is_caller() and post.profile.asks) { return false }
  posts.team_size_for(minutes) == @parties.interpreters.size
}
