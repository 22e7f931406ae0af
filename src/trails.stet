// What each follower is owed. Turns keep it up to date, so a follower can be as slow as it likes.
import ./names { Name }
import ./relief_matching { Handover }

pub type Ending = ended | canceled | relieved

// The sessions that someone has been in since a process began to follow them.
pub data Trail { name: Name, earlier: List<Int> = [], latest: Int, ending: Ending? = none }

pub fn Trail.sessions(self) -> List<Int> { @earlier + [@latest] }

pub fn Trail.is_at(self, session: Int) -> Bool { @latest == session and @ending is none }

pub fn Trail.after_end(take self, session: Int, why: Ending) -> Trail {
  if @is_at(session) { Trail { ..self, ending: why } } else { self }
}

pub fn Trail.after_handover(take self, handover: Handover, next: Int) -> Trail {
  claim has_moved_on(old self, result, handover, next)

  if not @is_at(handover.replaces) { return self }
  if @name == handover.leaver { return Trail { ..self, ending: :relieved } }
  Trail { ..self, earlier: @sessions(), latest: next }
}

// A handover adds nothing to a trail but the new session.
pub spec fn has_moved_on(was: Trail, now: Trail, handover: Handover, next: Int) -> Bool {
  (now.latest == was.latest or now.latest == next)
    and every id in now.earlier { was.earlier.has(id) or id == handover.replaces }
}
