// How people get a place on the board, and how they leave it.
part of board

// Puts someone at the back of the queue, unless a place was kept for them in this role.
pub fn Board.join(edit self, profile: Profile, waiter: WaiterId, now: Moment) {
  claim succeeds == old (not @waiting.has(profile.name) and is_unmatched(@matches, profile.name))
  claim every other, post in old @waiting { @waiting.get(other) == post }
  claim every other, _ in @waiting { other == profile.name or (old @waiting).has(other) }
  claim every other: Name {
    other == profile.name or @kept_places.get(other) == (old @kept_places).get(other)
  }

  claim if succeeds {
    @waiting.get(profile.name) is some(own)
      and own.profile == profile
      and own.waiter == waiter
      and own.declined.is_empty()
      and own.missed_offer is none
      and if (old @kept_places).get(profile.name) is some(kept)
          and kept.is_caller == (profile.role is :caller(_)) {
            own.place == kept.place and own.since == kept.since
          } else {
            own.since == now and is_behind_everyone(own, old self)
          }
  }

  name = profile.name
  if @waiting.has(name) { fail Refusal.already_waiting(name) }
  if @session_of(name) is some(session) { fail Refusal.in_session(name, session.id) }
  @last_place += 1
  var post = Post { profile, waiter, place: @last_place, since: now }
  if @kept_places.swap_remove(name) is some(kept) and kept.is_caller == post.is_caller() {
    post.place = kept.place
    post.since = kept.since
  }

  @waiting[name] = post
}

// Takes someone out of the queue, and calls off any offer that they have.
pub fn Board.withdraw(edit self, name: Name) {
  claim not @waiting.has(name)
  claim every other, post in old @waiting { other == name or @waiting.get(other) == post }
  claim every id, found in old @matches {
    @matches.has(id) == (found.started is not none or not includes(found.parties, name))
  }

  @waiting.swap_remove(name)
  @matches.retain((_, found) => found.is_session() or not found.parties.has(name))
}

// Frees a session's parties to post again, and drops its requests for relief and their offer.
pub fn Board.end_session(edit self, id: Int, why: Ending = :ended) {
  claim succeeds == ((old @matches).get(id)?.started is not none)
  claim if succeeds { not @matches.has(id) }
  claim every other, found in old @matches {
    other == id or relieves(found, id) or identical(@matches.get(other), found)
  }

  session = @matches.get(id) else fail Refusal.no_session(id)
  if not session.is_session() { fail Refusal.no_session(id) }
  @finished[id] = session
  for _, edit trail in @followers { trail = trail.after_end(id, why) }
  @reliefs.swap_remove(id)
  @matches.retain((other, found) => other != id and not found.would_replace(id))
}

// Cancels whatever someone has: a post, a session or a kept place. Partners in a session have left
// the queue, so their places are kept until they post again.
pub fn Board.cancel(edit self, name: Name) {
  // Whoever has anything can cancel it, and is left with nothing.
  claim succeeds
    == old (@waiting.has(name) or @kept_places.has(name) or not is_unmatched(@matches, name))
  claim not @waiting.has(name) and not @kept_places.has(name) and is_unmatched(@matches, name)

  // Their wait is marked as canceled, and nobody else's.
  claim every waiter: WaiterId {
    @canceled.has(waiter)
      == ((old @canceled).has(waiter) or (old @waiting).get(name)?.waiter == waiter)
  }

  // Nobody else loses anything, and only a partner in a session has a place set aside.
  claim every other, kept in old @kept_places { other == name or @kept_places.get(other) == kept }
  claim every other, _ in @kept_places {
    (old @kept_places).has(other)
      or ((old self).session_of(name) is some(session) and includes(session.parties, other))
  }

  claim every other, post in old @waiting { other == name or @waiting.get(other) == post }
  claim every id, found in old @matches {
    includes(found.parties, name)
      or ((old self).session_of(name) is some(session) and relieves(found, session.id))
      or identical(@matches.get(id), found)
  }

  claim if (old self).session_of(name) is some(session) {
    not @matches.has(session.id) and every post in session.parties.posts() {
      post.profile.name == name or @kept_places.get(post.profile.name) == place_of(post)
    }
  }

  if @session_of(name) is some(session) {
    @end_session(session.id, :canceled)
    parties = session.parties.posts()
    for at, partner in parties {
      invariant every post in parties[..at] {
        post.profile.name == name or @kept_places.get(post.profile.name) == place_of(post)
      }

      invariant not @kept_places.has(name)
      invariant every other: Name {
        includes(session.parties, other) or @kept_places.get(other) == (old @kept_places).get(other)
      }

      if partner.name() == name { continue }
      @kept_places[partner.name()] = KeptPlace {
        place: partner.place,
        since: partner.since,
        is_caller: partner.is_caller(),
      }
    }
  } else if @waiting.get(name) is some(post) {
    @canceled.add(post.waiter)
    @withdraw(name)
  } else if @kept_places.swap_remove(name) is none {
    fail Refusal.unknown(name)
  }
}

pub fn Board.was_canceled(self, waiter: WaiterId) -> Bool {
  claim result == @canceled.has(waiter)

  @canceled.has(waiter)
}

// Withdraws the posts of processes that have ended. Sessions stay, since they outlive them.
pub fn Board.drop_dead(edit self, alive: Set<WaiterId>) {
  claim every _, post in @waiting { alive.has(post.waiter) }
  claim every name, post in old @waiting {
    if alive.has(post.waiter) { @waiting.get(name) == post }
  }

  claim every id, found in old @matches {
    @matches.has(id) == (found.started is not none or all_alive(found, alive))
  }

  claim every id, found in old @finished {
    identical(@finished.get(id), found) or not any_alive(found, alive)
  }

  claim every id, found in @finished { identical((old @finished).get(id), found) }
  claim every id, trail in old @followers { not alive.has(id) or @followers.get(id) == trail }
  claim every waiter: WaiterId {
    @canceled.has(waiter) == ((old @canceled).has(waiter) and alive.has(waiter))
  }

  @waiting.retain((_, post) => alive.has(post.waiter))
  @matches.retain((_, found) => {
    found.is_session() or found.posts_from_queue().all(post => alive.has(post.waiter))
  })

  prove every _, found in @matches { found.started is not none or all_alive(found, alive) }
  prove every _, found in @matches { found.started is not none or all_queued(found, old @waiting) }

  prove every name, post in old @waiting {
    not alive.has(post.waiter) or identical(@waiting.get(name), post)
  }

  prove every _, found in @matches { found.started is not none or all_queued(found, @waiting) }

  @canceled.retain(waiter => alive.has(waiter))
  @followers.retain((follower, _) => alive.has(follower))
  prove every _, trail in @followers { is_on_record(trail, old @matches, old @finished) }
  followed = sessions_on(@followers)
  @finished.retain((id, found) => {
    found.posts_from_queue().any(post => alive.has(post.waiter)) or followed.has(id)
  })

  prove every id, _ in old @finished { not followed.has(id) or @finished.has(id) }
  prove every _, trail in @followers {
    every id in trail.earlier { followed.has(id) and (old @finished).has(id) }
  }

  prove every _, trail in @followers {
    every id in trail.earlier { @finished.has(id) }
  }
}

// The rules are stated again below for the claims, and call none of the code above.

// That includes those who may come back to an earlier place.
spec fn is_behind_everyone(own: Post, board: Board) -> Bool {
  (every _, post in board.waiting { post.place < own.place })
    and (every _, kept in board.kept_places { kept.place < own.place })
    and every _, found in board.matches {
      found.parties.caller.place < own.place
        and every member in found.parties.interpreters { member.place < own.place }
    }
}

spec fn place_of(post: Post) -> KeptPlace {
  KeptPlace { place: post.place, since: post.since, is_caller: post.profile.role is :caller(_) }
}

spec fn all_alive(found: Match, alive: Set<WaiterId>) -> Bool {
  if found.handover is some(handover) { return alive.has(handover.newcomer.waiter) }
  parties = found.parties
  alive.has(parties.caller.waiter)
    and every member in parties.interpreters { alive.has(member.waiter) }
}

spec fn any_alive(found: Match, alive: Set<WaiterId>) -> Bool {
  if found.handover is some(handover) { return alive.has(handover.newcomer.waiter) }
  parties = found.parties
  alive.has(parties.caller.waiter)
    or any member in parties.interpreters { alive.has(member.waiter) }
}
