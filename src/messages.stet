// The lines of JSON that a process prints. They leave out exclusions, which are private.
import json { Json }
import ./board { Board, Match, Standing }
import ./names { Name }
import ./trails { Ending }

type Message =
  | session(Terms)
  | offer(Terms)
  | offer_closed(OfferId)
  | offer_missed(OfferId)
  | session_over(Over)

Message is Json { tag = :member("type") }

data Terms {
  id: Int,
  started: Moment?,
  caller: Name,
  interpreters: List<Name>,
  languages: List<Name>,
  specialties: List<Name>,
  minutes: Int,
  replaces: Int?,
}

data OfferId { id: Int }
data Over { id: Int, why: Ending }

fn terms_of(found: Match) -> Terms {
  caller = found.parties.caller.profile
  Terms {
    id: found.id,
    started: found.started,
    caller: caller.name,
    interpreters: found.parties.interpreters.map(post => post.name()),
    languages: caller.languages,
    specialties: caller.specialties,
    minutes: found.minutes(),
    replaces: found.handover?.replaces,
  }
}

fn line(message: Message) -> Text { json.encode(message) + "\n" }

// The record depends on nothing but the saved session, so every party gets the same bytes.
pub fn session(found: Match) -> Text {
  proved require board.is_real(found)

  line(:session(terms_of(found)))
}

pub fn session_over(id: Int, why: Ending) -> Text { line(:session_over(Over { id, why })) }

// Returns the lines that tell a person how their offers have changed.
pub fn offer_news(was: Standing, now: Standing, seen: Board) -> Text {
  closed = match was {
    :offered(id) if now != :matched(id) => line(:offer_closed(OfferId { id }))
    else => ""
  }

  match now {
    :offered(id) => closed + line(:offer(terms_of(seen.find(id))))
    :away(id) => closed + line(:offer_missed(OfferId { id }))
    :without_offer | :matched(_) => closed
  }
}
