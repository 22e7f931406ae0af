// What makes an offer fair, for the claims alone. None of this calls the code that makes offers.
part of board

// The offer takes people who were free, and passes over no caller who could be served.
spec fn is_fair(offer: Match, free: [Post]) -> Bool {
  is_chosen_from(offer, free) and every post in free {
    if can_be_served(post, free) { offer.parties.caller.place <= post.place }
  }
}

spec fn is_chosen_from(offer: Match, free: [Post]) -> Bool {
  if offer.handover is some(handover) { return free.has(handover.newcomer) }
  offer.confirmed.is_empty()
    and free.has(offer.parties.caller)
    and (every member in offer.parties.interpreters { free.has(member) })
    and has_waited_longest(offer.parties.caller, offer.parties.interpreters, free)
}

spec fn skips_nobody(offer: Match, left: [Post]) -> Bool {
  taken: [Post] = if offer.handover is some(handover) {
    [handover.newcomer]
  } else {
    offer.parties.interpreters
  }

  every post in left {
    post.place >= offer.parties.caller.place or not can_be_served(post, left + taken)
  }
}

// The offer passes over no earlier caller's request that could be served.
spec fn heeds_requests(offer: Match, free: [Post], board: Board) -> Bool {
  serves_next_request(offer, free, board) and every id, session in board.matches {
    not awaits_relief(id, offer.id, board, free)
      or offer.parties.caller.place <= session.parties.caller.place
  }
}

// Offers are numbered in the order in which they're made.
spec fn was_free(post: Post, id: Int, board: Board) -> Bool {
  post.missed_offer is none and every earlier, found in board.matches {
    earlier >= id or not includes(found.parties, post.profile.name)
  }
}

spec fn free_before(id: Int, board: Board) -> [Post] {
  claim every post in result {
    board.waiting.get(post.profile.name) == post and was_free(post, id, board)
  }

  claim every _, post in board.waiting { not was_free(post, id, board) or result.has(post) }

  board.waiting.values().filter(post => was_free(post, id, board))
}

spec fn are_fair_since(last_id: Int, board: Board) -> Bool {
  every id, offer in board.matches { id <= last_id or is_fair(offer, free_before(id, board)) }
}

spec fn heed_requests_since(last_id: Int, board: Board) -> Bool {
  every id, offer in board.matches {
    id <= last_id or heeds_requests(offer, free_before(id, board), board)
  }
}

// These lemmas take the fairness of one offer to that of all the offers that a turn makes.

// One more fair offer leaves those before it fair, since it changes nobody's freedom at their time.
proof fn stay_fair(since: Int, before: Board, after: Board) {
  require are_fair_since(since, before)
  require identical(after.waiting, before.waiting) and after.last_id > before.last_id
  require every id, found in before.matches { identical(after.matches.get(id), found) }
  require every id, _ in after.matches { id == after.last_id or before.matches.has(id) }
  require after.matches.get(after.last_id) is some(offer)
    and is_fair(offer, free_before(after.last_id, before))
  claim are_fair_since(since, after)

  prove every id, offer in after.matches {
    id <= since or is_fair(offer, free_before(id, after))
  } by {
    if id > since {
      prove is_fair(offer, free_before(id, before))
      prove id <= after.last_id
      prove every earlier, found in after.matches {
        earlier >= id or identical(before.matches.get(earlier), found)
      }

      prove every post in free_before(id, before) { was_free(post, id, after) }
      prove every post in free_before(id, after) { was_free(post, id, before) }

      fair_among_same(offer, free_before(id, before), free_before(id, after))
    }
  }
}

proof fn fair_offers_skip_nobody(since: Int, board: Board, left: [Post]) {
  require are_fair_since(since, board)
  require every post in left {
    board.waiting.get(post.profile.name) == post
      and post.missed_offer is none
      and is_unmatched(board.matches, post.profile.name)
  }

  claim every id, offer in board.matches { id <= since or skips_nobody(offer, left) } by {
    if id > since { fair_offer_skips_nobody(offer, free_before(id, board), left) }
  }
}

proof fn fair_offer_skips_nobody(offer: Match, free: [Post], left: [Post]) {
  require is_fair(offer, free)
  require every post in left { free.has(post) }
  claim skips_nobody(offer, left)
}

proof fn fair_among_same(offer: Match, free: [Post], same: [Post]) {
  require is_fair(offer, free)
  require every post in free { same.has(post) }
  require every post in same { free.has(post) }
  claim is_fair(offer, same)
}

// The same goes for their fairness to requests for relief.
proof fn stay_heedful(since: Int, before: Board, after: Board) {
  require heed_requests_since(since, before)
  require identical(after.waiting, before.waiting) and identical(after.reliefs, before.reliefs)
  require after.last_id > before.last_id
  require every id, found in before.matches { identical(after.matches.get(id), found) }
  require every id, _ in after.matches { id == after.last_id or before.matches.has(id) }
  require after.matches.get(after.last_id) is some(offer)
    and heeds_requests(offer, free_before(after.last_id, before), before)
  claim heed_requests_since(since, after)

  prove every id, offer in after.matches {
    id <= since or heeds_requests(offer, free_before(id, after), after)
  } by {
    if id > since {
      prove heeds_requests(offer, free_before(id, before), before)
      prove id <= after.last_id
      prove every earlier, found in after.matches {
        earlier >= id or identical(before.matches.get(earlier), found)
      }

      prove every post in free_before(id, before) { was_free(post, id, after) }
      prove every post in free_before(id, after) { was_free(post, id, before) }

      heeds_among_same(offer, free_before(id, before), free_before(id, after), before)
      heeds_on_later_board(offer, free_before(id, after), before, after)
    }
  }
}

proof fn heeds_among_same(offer: Match, free: [Post], same: [Post], board: Board) {
  require heeds_requests(offer, free, board)
  require every post in free { same.has(post) }
  require every post in same { free.has(post) }
  claim heeds_requests(offer, same, board)
}

proof fn heeds_on_later_board(offer: Match, free: [Post], before: Board, after: Board) {
  require heeds_requests(offer, free, before) and identical(after.reliefs, before.reliefs)
  require every id, found in before.matches { identical(after.matches.get(id), found) }
  claim heeds_requests(offer, free, after)
}
