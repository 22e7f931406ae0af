// Which processes a turn has to wake, from how it has changed the board.
import ./board { Board, Match }
import ./posts { WaiterId }

// Returns the waiters who have to take a turn.
pub fn to_ring(before: Board, after: Board, alive: Set<WaiterId>) -> List<WaiterId> {
  was = before.standings()
  now = after.standings()

  // A process may be on neither board, if someone has removed the file.
  waiters = alive.keys().filter(id => not after.followers.has(id))
  waiters.filter(id => not now.has(id) or now.get(id) != was.get(id))
}

// Returns those who have something to print, or an offer of relief to start or stop watching.
pub fn to_nudge(before: Board, after: Board) -> List<WaiterId> {
  changed = offers_only_on(before, after) + offers_only_on(after, before)
  followers = after.followers.filter_map((id, trail) => {
    has_news = before.followers.get(id) is some(was) and was != trail
    if has_news or changed.any(offer => offer.would_replace(trail.latest)) { id } else { none }
  })

  if changed.is_empty() { return followers }
  next = after.free().filter(post => changed.any(offer => offer.may_hold_up(post)))
  followers + next.map(post => post.waiter)
}

fn offers_only_on(one: Board, other: Board) -> List<Match> {
  one.relief_offers().filter(offer => other.matches.get(offer.id)?.is_session() != false)
}
