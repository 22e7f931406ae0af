// How the board relieves an interpreter without ending the appointment.
part of board

pub fn Board.relief_of(self, id: Int) -> Relief { @reliefs.get(id) else Relief {} }

// Asks for a replacement. Repeating it changes nothing.
pub fn Board.relieve(edit self, name: Name, now: Moment) {
  claim succeeds
    == ((old self).session_of(name) is some(own) and own.parties.caller.profile.name != name)
  claim if succeeds and @session_of(name) is some(own) {
    was = (old self).relief_of(own.id)
    added = if is_requested(was, name) { [] } else { [Request { leaver: name, since: now }] }
    @relief_of(own.id).requests == was.requests + added
  }

  session = @session_of(name) else fail Refusal.not_interpreting(name)
  if session.parties.caller.name() == name { fail Refusal.not_interpreting(name) }
  var asked = @relief_of(session.id)
  if asked.has_request(name) { return }
  asked.requests.push(Request { leaver: name, since: now })
  @reliefs[session.id] = asked
}

// Withdraws a request for relief.
pub fn Board.stay(edit self, name: Name) {
  claim succeeds == old (@session_of(name) is some(own) and is_requested(@relief_of(own.id), name))
  claim if @session_of(name) is some(own) { not is_requested(@relief_of(own.id), name) }

  session = @session_of(name) else fail Refusal.no_request(name)
  asked = @relief_of(session.id)
  if not asked.has_request(name) { fail Refusal.no_request(name) }
  @reliefs[session.id] = asked.without_request(name)
}
