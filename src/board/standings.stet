// Where each waiter stands.
part of board

// Where a waiter stands, or a followed person with offers of relief. Whoever is away has missed an
// offer, and gets no other until they resume.
pub type Standing = without_offer | away(missed_id: Int) | offered(id: Int) | matched(id: Int)

// Returns where each process stands. One that isn't listed has nothing left to wait for.
pub fn Board.standings(self) -> Map<WaiterId, Standing> {
  claim every waiter, standing in result { stands(self, waiter, standing) }

  // Nobody is left out, and nobody whom a match takes from the queue stands as without an offer.
  claim every _, post in @waiting { result.has(post.waiter) }
  claim every _, found in @matches { all_told(found, result) }
  claim every _, found in @finished { all_told(found, result) }

  var standings = Map<WaiterId, Standing>()
  for _, post in @waiting {
    invariant every waiter, standing in standings { stands(self, waiter, standing) }
    invariant every name, done in @waiting { _rest.has(name) or standings.has(done.waiter) }

    standings[post.waiter] = if post.missed_offer is some(id) { :away(id) } else { :without_offer }
  }

  all = @matches.values() + @finished.values()
  for at, found in all {
    invariant every waiter, standing in standings { stands(self, waiter, standing) }
    invariant every _, post in @waiting { standings.has(post.waiter) }
    invariant every done in all[..at] { all_told(done, standings) }

    standing: Standing = if found.is_session() { :matched(found.id) } else { :offered(found.id) }
    prove identical(@matches.get(found.id) else @finished.get(found.id), found)
    prove every waiter: WaiterId {
      if has_waiter(found, waiter) { stands(self, waiter, standing) }
    }

    tell(edit standings, found, standing)
  }

  prove every _, found in @matches {
    any one in all { identical(one, found) }
  }

  prove every _, found in @finished {
    any one in all { identical(one, found) }
  }

  standings
}

fn tell(edit standings: Map<WaiterId, Standing>, found: Match, standing: Standing) {
  claim every waiter: WaiterId {
    standings.get(waiter)
      == if has_waiter(found, waiter) { some(standing) } else { (old standings).get(waiter) }
  }

  if found.handover is some(handover) {
    standings[handover.newcomer.waiter] = standing
    return
  }

  parties = found.parties
  standings[parties.caller.waiter] = standing
  for at, member in parties.interpreters {
    invariant every waiter: WaiterId {
      standings.get(waiter)
        == if waiter == parties.caller.waiter
            or any done in parties.interpreters[..at] { done.waiter == waiter } {
              some(standing)
            } else {
              (old standings).get(waiter)
            }
    }

    standings[member.waiter] = standing
  }
}

// The rules are stated again below for the claims, and call none of the code above.

pub spec fn has_waiter(found: Match, waiter: WaiterId) -> Bool {
  if found.handover is some(handover) { return handover.newcomer.waiter == waiter }
  parties = found.parties
  parties.caller.waiter == waiter or any member in parties.interpreters { member.waiter == waiter }
}

spec fn stands(board: Board, waiter: WaiterId, standing: Standing) -> Bool {
  match standing {
    :without_offer => any _, post in board.waiting {
      post.waiter == waiter and post.missed_offer is none
    }
    :away(id) => any _, post in board.waiting { post.waiter == waiter and post.missed_offer == id }
    :offered(id) =>
      board.matches.get(id) is some(found) and found.started is none and has_waiter(found, waiter)
    :matched(id) => (board.matches.get(id) else board.finished.get(id)) is some(found)
      and is_real(found)
      and has_waiter(found, waiter)
  }
}

spec fn all_told(found: Match, standings: Map<WaiterId, Standing>) -> Bool {
  if found.handover is some(handover) {
    return standings.get(handover.newcomer.waiter) is some(:offered(_) | :matched(_))
  }

  parties = found.parties
  standings.get(parties.caller.waiter) is some(:offered(_) | :matched(_))
    and every member in parties.interpreters {
      standings.get(member.waiter) is some(:offered(_) | :matched(_))
    }
}
