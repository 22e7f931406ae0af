// The supervisor's report: everyone who is waiting, in order, and what stands in their way.
import ./board { Board, Match, Standing }
import ./matching
import ./names { Name }
import ./posts { Obstacle, Post, WaiterId }
import ./relief_matching

pub const lock_warning =
  "warning: another process is holding the folder's lock, and no match is made until it lets go\n"

// What stands between someone who is waiting and one person on the other side.
type Reason =
  | unsuitable(Obstacle)
  | in_session
  | other_offer
  | missed_offer
  | needs_second
  | available

// The people to whom each reason applies, in order of their places.
type Groups = Map<Reason, List<read Post>>

type Report {
  board: Board,
  standings: Map<WaiterId, Standing>,
  free: List<Post>,
  // Those who are waiting and those in sessions, in order of their places.
  everyone: List<Post>,
}

pub fn describe(current: Board, now: Moment) -> Text {
  sessions =
    current.matches.values().filter(found => found.is_session()).sorted_by(found => found.id)
  waiting = current.waiting.values().sorted_by(post => (not post.is_caller(), post.place))
  report = Report {
    board: current,
    standings: current.standings(),
    free: current.free(),
    everyone: (waiting + sessions.flat_map(found => found.parties.posts())).sorted_by(
      post => post.place
    ),
  }

  var text = if waiting.is_empty() { "nobody is waiting\n" } else { "" }
  for post in waiting {
    text.add("{heading(post, now)}\n")
    for line in report.reasons(post) { text.add("  {line}\n") }
  }

  for session in sessions {
    text.add("session {session.id}: {parties_of(session)}\n")
    for request in current.relief_of(session.id).requests {
      text.add("  {request.leaver} has waited {time_since(request.since, now)} for relief\n")
      for line in report.reasons_for_relief(session, request.leaver) { text.add("    {line}\n") }
    }
  }

  for name, _ in current.kept_places { text.add("place kept for {name}, whose partner canceled\n") }
  text
}

fn heading(post: Post, now: Moment) -> Text {
  profile = post.profile
  var details = names.join(profile.languages)
  if not profile.specialties.is_empty() { details.add("; {names.join(profile.specialties)}") }
  if profile.role is :caller(minutes) { details.add("; {minutes} min") }

  role = if post.is_caller() { "caller" } else { "interpreter" }
  "{role} {profile.name} ({details}) has waited {time_since(post.since, now)}"
}

fn time_since(then: Moment, now: Moment) -> Text {
  seconds = max((now - then).seconds(), 0)  // The date may have been set back.
  "{seconds / 60}m {seconds % 60}s"
}

fn names_of(people: [Post]) -> Text { names.join(people.map(post => post.name())) }

fn parties_of(found: Match) -> Text {
  "{found.parties.caller.name()} with {names_of(found.parties.interpreters)}"
}

fn Report.reasons(self, post: Post) -> List<Text> {
  match @standings[post.waiter] {
    :offered(id) => [open_offer(@board.find(id))]
    :away(id) => [missed_offer(id)]
    :without_offer if post.is_caller() => @reasons_for_caller(post)
    :without_offer => @reasons_for_interpreter(post)
    :matched(_) => panic("a session's parties have left the queue")
  }
}

fn open_offer(offer: Match) -> Text {
  "offer {offer.id}, {parties_of(offer)}, isn't confirmed by {names_of(offer.unconfirmed())}"
}

fn missed_offer(id: Int) -> Text { "didn't answer offer {id}, and gets no other until resumed" }

fn Report.reasons_for_relief(self, session: Match, leaver: Name) -> List<Text> {
  if @board.offer_for(session.id) is some(offer) {
    if offer.handover?.leaver == leaver { return [open_offer(offer)] }
    return ["comes after offer {offer.id}, which is for the other request"]
  }

  asked = @board.relief_of(session.id)
  if not asked.missed_offers.is_empty() {
    return asked.missed_offers.map((name, id) => "{name} {missed_offer(id)}")
  }

  parties = session.parties
  if relief_matching.would_keep_conflict(parties, leaver) {
    return [
      "the colleague has a conflict of interest with the caller, and has to be relieved first",
    ]
  }

  groups = @by_reason(other => {
    if other.is_caller() or parties.has(other.name()) { return none }
    @reason(asked.obstacle(parties, leaver, other), other)
  })

  about_interpreters(1, asked.find_newcomer(parties, leaver, @free) is not none, groups)
}

fn Report.reasons_for_caller(self, caller: Post) -> List<Text> {
  groups = @by_reason(other => {
    if other.is_caller() { return none }
    @reason(posts.obstacle(caller, other), other)
  })

  about_interpreters(caller.team_size(), matching.find_team(caller, @free) is not none, groups)
}

fn Report.reasons_for_interpreter(self, interpreter: Post) -> List<Text> {
  groups = @by_reason(other => {
    // An interpreter in a session will be back, but a caller in one is no longer anyone's concern.
    if not other.is_caller() or not @board.waiting.has(other.name()) { return none }
    @reason(posts.obstacle(other, interpreter), other)
  })

  var lines: List<Text> = ["needs a caller who can be fully served"]
  if groups.is_empty() { lines.push("no caller is waiting") }
  for reason, callers in groups { lines.push(group_line(in_words(reason), callers)) }
  lines
}

// Explains the wait of a caller, or of a request for relief, that needs this many interpreters.
fn about_interpreters(needed: Int, is_servable: Bool, groups: Groups) -> List<Text> {
  var lines: List<Text> = [summary(needed, is_servable)]
  if groups.is_empty() { lines.push("no interpreter has posted") }
  for reason, interpreters in groups {
    lines.push(group_line(in_words(reason), interpreters))
    if reason is :available and needed == 2 and are_all_in_conflict(interpreters) {
      lines.push(group_line("in conflict with each other", interpreters))
    }
  }

  lines
}

fn summary(needed: Int, is_servable: Bool) -> Text {
  // Offers are made in every turn, so this is seen only between a death and the next one.
  if is_servable { return "can be served at the next turn" }
  if needed == 1 { return "needs an interpreter" }
  "needs two interpreters with no conflict between them"
}

fn are_all_in_conflict(interpreters: [read Post]) -> Bool {
  has_pair = interpreters.any(one => interpreters.any(other => matching.can_pair(one, other)))
  interpreters.size >= 2 and not has_pair
}

// Leaves out those for whom there's no reason.
fn Report.by_reason(self, reason_for: fn(Post) -> Reason?) -> Groups {
  var groups = Map<Reason, List<read Post>>()
  for other in @everyone {
    reason = reason_for(other) else continue
    groups.get_or_insert(reason, []).push(other)
  }

  groups
}

fn Report.reason(self, found: Obstacle?, other: Post) -> Reason {
  if found is some(obstacle) { return :unsuitable(obstacle) }

  // Whoever stayed at a handover has no standing once their first session has been forgotten.
  standing = @standings.get(other.waiter) else return :in_session
  match standing {
    :matched(_) => :in_session
    :offered(_) => :other_offer
    :away(_) => :missed_offer
    :without_offer => if other.team_size() == 2 { :needs_second } else { :available }
  }
}

fn group_line(words: Str, people: [read Post]) -> Text {
  "{words}: {names.join(people.map(post => post.name()))}"
}

fn in_words(reason: Reason) -> Text {
  match reason {
    :in_session => "in a session"
    :other_offer => "has another offer"
    :missed_offer => "didn't answer an offer"
    :needs_second => "needs a second interpreter"
    :available => "free and suitable"
    :unsuitable(:language(name)) => "language {name} isn't covered"
    :unsuitable(:specialty(name)) => "specialty {name} isn't covered"
    :unsuitable(:conflict) => "conflict of interest"
    :unsuitable(:declined) => "declined"
    :unsuitable(:relieved) => "was relieved from this appointment"
  }
}
