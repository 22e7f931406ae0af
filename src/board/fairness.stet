// Lemmas that take the fairness of one offer to that of all the offers that a turn makes.
part of board

// One more fair offer leaves those before it fair, since it changes nobody's freedom at their time.
proof fn stay_fair(since: Int, before: Board, after: Board) {
  require are_fair_since(since, before)
  require identical(after.waiting, before.waiting) and after.last_id > before.last_id
  require every id, found in before.matches { identical(after.matches.get(id), found) }
  require every id, _ in after.matches { id == after.last_id or before.matches.has(id) }
  require after.matches.get(after.last_id) is some(offer)
    and is_fair(offer, free_before(after.last_id, before))
  claim are_fair_since(since, after)

  prove every id, offer in after.matches {
    id <= since or is_fair(offer, free_before(id, after))
  } by {
    if id > since {
      prove is_fair(offer, free_before(id, before))
      prove id <= after.last_id
      prove every earlier, found in after.matches {
        earlier >= id or identical(before.matches.get(earlier), found)
      }

      prove every post in free_before(id, before) { was_free(post, id, after) }
      prove every post in free_before(id, after) { was_free(post, id, before) }

      fair_among_same(offer, free_before(id, before), free_before(id, after))
    }
  }
}

proof fn fair_offers_skip_nobody(since: Int, board: Board, left: [Post]) {
  require are_fair_since(since, board)
  require every post in left {
    board.waiting.get(post.profile.name) == post
      and post.missed_offer is none
      and is_unmatched(board.matches, post.profile.name)
  }

  claim every id, offer in board.matches { id <= since or skips_nobody(offer, left) } by {
    if id > since { fair_offer_skips_nobody(offer, free_before(id, board), left) }
  }
}

proof fn fair_offer_skips_nobody(offer: Match, free: [Post], left: [Post]) {
  require is_fair(offer, free)
  require every post in left { free.has(post) }
  claim skips_nobody(offer, left)
}

proof fn fair_among_same(offer: Match, free: [Post], same: [Post]) {
  require is_fair(offer, free)
  require every post in free { same.has(post) }
  require every post in same { free.has(post) }
  claim is_fair(offer, same)
}

// The same goes for their fairness to requests for relief.
proof fn stay_heedful(since: Int, before: Board, after: Board) {
  require heed_requests_since(since, before)
  require identical(after.waiting, before.waiting) and identical(after.reliefs, before.reliefs)
  require after.last_id > before.last_id
  require every id, found in before.matches { identical(after.matches.get(id), found) }
  require every id, _ in after.matches { id == after.last_id or before.matches.has(id) }
  require after.matches.get(after.last_id) is some(offer)
    and heeds_requests(offer, free_before(after.last_id, before), before)
  claim heed_requests_since(since, after)

  prove every id, offer in after.matches {
    id <= since or heeds_requests(offer, free_before(id, after), after)
  } by {
    if id > since {
      prove heeds_requests(offer, free_before(id, before), before)
      prove id <= after.last_id
      prove every earlier, found in after.matches {
        earlier >= id or identical(before.matches.get(earlier), found)
      }

      prove every post in free_before(id, before) { was_free(post, id, after) }
      prove every post in free_before(id, after) { was_free(post, id, before) }

      heeds_among_same(offer, free_before(id, before), free_before(id, after), before)
      heeds_on_later_board(offer, free_before(id, after), before, after)
    }
  }
}

proof fn heeds_among_same(offer: Match, free: [Post], same: [Post], board: Board) {
  require heeds_requests(offer, free, board)
  require every post in free { same.has(post) }
  require every post in same { free.has(post) }
  claim heeds_requests(offer, same, board)
}

proof fn heeds_on_later_board(offer: Match, free: [Post], before: Board, after: Board) {
  require heeds_requests(offer, free, before) and identical(after.reliefs, before.reliefs)
  require every id, found in before.matches { identical(after.matches.get(id), found) }
  claim heeds_requests(offer, free, after)
}
