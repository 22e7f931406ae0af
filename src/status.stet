// The supervisor's report: everyone who is waiting, in order, and what stands in their way.
import ./board { Board, Match, Standing }
import ./matching
import ./names { Name }
import ./posts { Obstacle, Post, WaiterId }
import ./relief_matching

pub const lock_warning =
  "warning: another process is holding the folder's lock, and no match is made until it lets go\n"

const available = "free and suitable"

type Report {
  board: Board,
  standings: Map<WaiterId, Standing>,
  free: List<Post>,
  // Those who are waiting and those in sessions, in order of their places.
  everyone: List<Post>,
}

pub fn describe(current: Board, now: Moment) -> Text {
  sessions =
    current.matches.values().filter(found => found.is_session()).sorted_by(found => found.id)
  waiting = current.waiting.values().sorted_by(post => (not post.is_caller(), post.place))
  report = Report {
    board: current,
    standings: current.standings(),
    free: current.free(),
    everyone: (waiting + sessions.flat_map(found => found.parties.posts())).sorted_by(
      post => post.place
    ),
  }

  var text = if waiting.is_empty() { "nobody is waiting\n" } else { "" }
  for post in waiting {
    text.add("{heading(post, now)}\n")
    for line in report.reasons(post) { text.add("  {line}\n") }
  }

  for session in sessions {
    text.add("session {session.id}: {parties_of(session)}\n")
    for request in current.relief_of(session.id).requests {
      text.add("  {request.leaver} has waited {time_since(request.since, now)} for relief\n")
      for line in report.reasons_for_relief(session, request.leaver) { text.add("    {line}\n") }
    }
  }

  for name, _ in current.kept_places { text.add("place kept for {name}, whose partner canceled\n") }
  text
}

fn heading(post: Post, now: Moment) -> Text {
  profile = post.profile
  var details = names.join(profile.languages)
  if not profile.specialties.is_empty() { details.add("; {names.join(profile.specialties)}") }
  if profile.role is :caller(minutes) { details.add("; {minutes} min") }

  role = if post.is_caller() { "caller" } else { "interpreter" }
  "{role} {profile.name} ({details}) has waited {time_since(post.since, now)}"
}

fn time_since(then: Moment, now: Moment) -> Text {
  seconds = max((now - then).seconds(), 0)  // The date may have been set back.
  "{seconds / 60}m {seconds % 60}s"
}

fn names_of(people: [Post]) -> Text { names.join(people.map(post => post.name())) }

fn parties_of(found: Match) -> Text {
  "{found.parties.caller.name()} with {names_of(found.parties.interpreters)}"
}

fn Report.reasons(self, post: Post) -> List<Text> {
  match @standings[post.waiter] {
    :offered(id) => [open_offer(@board.find(id))]
    :away(id) => [missed_offer(id)]
    :without_offer => [@summary(post)] + @other_side(post)
    :matched(_) => panic("a session's parties have left the queue")
  }
}

fn open_offer(offer: Match) -> Text {
  "offer {offer.id}, {parties_of(offer)}, isn't confirmed by {names_of(offer.unconfirmed())}"
}

fn missed_offer(id: Int) -> Text { "didn't answer offer {id}, and gets no other until resumed" }

fn Report.reasons_for_relief(self, session: Match, leaver: Name) -> List<Text> {
  if @board.offer_for(session.id) is some(offer) {
    if offer.handover?.leaver == leaver { return [open_offer(offer)] }
    return ["comes after offer {offer.id}, which is for the other request"]
  }

  asked = @board.relief_of(session.id)
  if not asked.missed_offers.is_empty() {
    return asked.missed_offers.map((name, id) => "{name} {missed_offer(id)}")
  }

  parties = session.parties
  if relief_matching.would_keep_conflict(parties, leaver) {
    return [
      "the colleague has a conflict of interest with the caller, and has to be relieved first",
    ]
  }

  is_servable = asked.find_newcomer(parties, leaver, @free) is not none
  summary: Text = if is_servable {
    "can be served at the next turn"
  } else {
    "needs an interpreter"
  }

  lines = @by_reason(other => {
    if other.is_caller() or parties.has(other.name()) { return none }
    @reason(asked.obstacle(parties, leaver, other), other)
  })

  if lines.is_empty() { [summary, "no interpreter has posted"] } else { [summary] + lines }
}

fn Report.summary(self, post: Post) -> Text {
  if not post.is_caller() { return "needs a caller who can be fully served" }

  // Offers are made in every turn, so this is seen only between a death and the next one.
  if matching.find_team(post, @free) is not none { return "can be served at the next turn" }
  if post.team_size() == 1 {
    "needs an interpreter"
  } else {
    "needs two interpreters with no conflict between them"
  }
}

fn Report.other_side(self, post: Post) -> List<Text> {
  var lines = @by_reason(other => {
    if other.is_caller() == post.is_caller() { return none }
    if post.is_caller() { return @reason(posts.obstacle(post, other), other) }

    // An interpreter in a session will be back, but a caller in one is no longer anyone's concern.
    if not @board.waiting.has(other.name()) { return none }
    @reason(posts.obstacle(other, post), other)
  })

  if lines.is_empty() {
    return [if post.is_caller() { "no interpreter has posted" } else { "no caller is waiting" }]
  }

  if @rivals_for(post) is some(rivals) {
    at = lines.find("{available}: {names_of(rivals)}") else panic("they're free and suitable")
    lines.insert(at + 1, "in conflict with each other: {names_of(rivals)}")
  }

  lines
}

// Returns those who are free and suit a long appointment, if only their conflicts stand in its way.
fn Report.rivals_for(self, caller: Post) -> List<Post>? {
  if caller.team_size() != 2 { return none }
  suitable = @free.filter(post => not post.is_caller() and posts.obstacle(caller, post) is none)
  has_pair = suitable.any(one => suitable.any(other => matching.can_pair(one, other)))
  if suitable.size < 2 or has_pair { none } else { suitable.sorted_by(post => post.place) }
}

// Returns a line for each reason, with the people to whom it applies.
fn Report.by_reason(self, reason_for: fn(Post) -> Text?) -> List<Text> {
  var groups = Map<Text, List<Name>>()
  for other in @everyone {
    reason = reason_for(other) else continue
    groups.get_or_insert(reason, []).push(other.name())
  }

  groups.map((reason, people) => "{reason}: {names.join(people)}")
}

fn Report.reason(self, found: Obstacle?, other: Post) -> Text {
  if found is some(obstacle) { return in_words(obstacle) }

  // Whoever stayed at a handover has no standing once their first session has been forgotten.
  standing = @standings.get(other.waiter) else return "in a session"
  match standing {
    :matched(_) => "in a session"
    :offered(_) => "has another offer"
    :away(_) => "didn't answer an offer"
    :without_offer => if other.team_size() == 2 { "needs a second interpreter" } else { available }
  }
}

fn in_words(obstacle: Obstacle) -> Text {
  match obstacle {
    :language(name) => "language {name} isn't covered"
    :specialty(name) => "specialty {name} isn't covered"
    :conflict => "conflict of interest"
    :declined => "declined"
    :relieved => "was relieved from this appointment"
  }
}
