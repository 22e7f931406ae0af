// Compares the board with a plain queue, written from the spec, over many runs of random steps.
import json
import random
import ./board { Board }
import ./posts { Minutes, Profile }
import ./samples { caller, interpreter, noon, waiter }
import ./status
import ./trails { Ending }

fn cast() -> List<Profile> {
  [
    caller("ann", minutes: 90),
    caller("cat", "asl spanish"),
    caller("fay", specialties: "legal", exclusions: "böb"),
    Profile { ..caller("ida"), asks: false },
    interpreter("bob", "asl spanish", "legal"),
    interpreter("dan", exclusions: "eve"),
    interpreter("ève", specialties: "legal", exclusions: "ida"),
    Profile { ..interpreter("gus"), asks: false },
  ]
}

// People are positions in the cast. These are each caller's possible teams, worked out by hand.
const teams: List<List<List<Int>>> = [
  [[4], [5], [6], [7], [4, 5], [4, 6], [4, 7], [5, 7], [6, 7]],
  [[4]],
  [[6]],
  [[4], [5], [7], [4, 5], [4, 7], [5, 7]],
]

const never_asked = [3, 7]
const new_lengths: List<Minutes> = [30, 60, 61, 90]

type Step =
  | join
  | confirm
  | decline
  | cancel
  | die
  | lapse
  | resume
  | end
  | relieve
  | stay
  | follow
  | length

data Group { id: Int, people: List<Int>, agreed: Set<Int> = Set(), swap: Swap? = none }

data Swap { leaver: Int, newcomer: Int }

// What's known of a caller's current appointment.
data Appointment { leavers: List<Int> = [], banned: Set<Int> = Set(), silent: Set<Int> = Set() }

data Diary { sessions: List<Int>, ending: Ending? = none }

fn Group.is_real(self) -> Bool { @agreed.size == @people.size }

data Model {
  // Everyone who has a place, in order, whether they're waiting, in a session or expected back.
  line: List<Int> = [],
  present: Set<Int> = Set(),
  away: Set<Int> = Set(),
  refusals: Set<(Int, Int)> = Set(),
  groups: List<Group> = [],
  offers_made: Int = 0,
  appointments: Map<Int, Appointment> = Map(),
  diaries: Map<Int, Diary> = Map(),
  // Each caller's length now, and the one that each session started with.
  lengths: Map<Int, Minutes> = Map(),
  first_lengths: Map<Int, Minutes> = Map(),
}

fn needed_for(minutes: Minutes) -> Int {
  if minutes > 60 { 2 } else { 1 }
}

fn Model.profile(self, people: [Profile], who: Int) -> Profile {
  minutes = @lengths.get(who) else return people[who]
  Profile { ..people[who], role: :caller(minutes) }
}

fn Model.group_of(self, who: Int) -> Group? { @groups.first_where(group => group.people.has(who)) }

fn Model.session_of(self, who: Int) -> Group? {
  @groups.first_where(group => group.is_real() and group.people.has(who))
}

fn Model.offer_of(self, who: Int) -> Group? {
  @groups.first_where(group => not group.is_real() and group.people.has(who))
}

fn Model.is_free(self, who: Int) -> Bool {
  @present.has(who) and not @away.has(who) and @group_of(who) is none
}

fn Model.break_up(edit self, who: Int) { @groups.retain(group => not group.people.has(who)) }

fn Model.call_off(edit self, offer: Group) { @groups.retain(group => group.id != offer.id) }

fn Model.close_diaries(edit self, people: [Int], why: Ending) {
  for who, edit diary in @diaries {
    if people.has(who) and diary.ending is none { diary.ending = why }
  }
}

fn Model.start(edit self, session: Group) {
  @present.retain(other => not session.people.has(other))
  @first_lengths[session.id] = @lengths[session.people[0]]
  swap = session.swap else {
    @appointments[session.people[0]] = Appointment {}
    return
  }

  @leave(swap.leaver)
  @appointments[session.people[0]].leavers.retain(other => other != swap.leaver)
  @appointments[session.people[0]].banned.add(swap.leaver)
  @close_diaries([swap.leaver], :relieved)
  for who, edit diary in @diaries {
    if session.people.has(who) and diary.ending is none { diary.sessions.push(session.id) }
  }
}

fn Model.leave(edit self, who: Int) {
  @break_up(who)
  @present.swap_remove(who)
  @line.retain(other => other != who)
}

fn Model.set_length(edit self, who: Int, minutes: Minutes) {
  session = @session_of(who)
  if who >= teams.size or (session is none and not @present.has(who)) { return }
  if minutes == @lengths[who] or (minutes > 60 and session?.people.size == 2) { return }
  @lengths[who] = minutes
  offer = @offer_of(who) else return
  team = offer.people[1..]
  stands = if offer.swap is some(swap) {
    never_asked.has(swap.newcomer)
  } else {
    team.size == needed_for(minutes) and team.all(member => never_asked.has(member))
  }

  if not stands { @call_off(offer) }
}

fn Model.apply(edit self, step: Step, who: Int, minutes: Minutes) {
  session = @session_of(who)
  offer = @offer_of(who)
  match step {
    :join => if session is none and @present.add(who) {
      @line.push_unique(who)
      if cast()[who].role is :caller(booked) { @lengths[who] = booked }
      @away.swap_remove(who)
      @refusals.retain(pair => pair.0 != who)
    }
    :confirm => if offer is some(own) {
      var answered = copy own
      answered.agreed.add(who)
      @groups = @groups.map(group => if group.id == own.id { answered } else { group })
      if answered.is_real() { @start(answered) }
    }
    :decline => if offer is some(own) {
      if own.swap is some(swap) and who != swap.newcomer {
        @appointments[own.people[0]].banned.add(swap.newcomer)
      } else {
        for other in own.people { @refusals.add((who, other)) }
      }

      @call_off(own)
    }
    :cancel => {
      if session is some(own) {
        @close_diaries(own.people, :canceled)
        @break_up(own.people[0])
      }

      @leave(who)
    }
    :die => if @present.has(who) { @leave(who) }
    :lapse => if offer is some(own) {
      for other in own.people.filter(other => not own.agreed.has(other)) {
        if @present.has(other) {
          @away.add(other)
        } else {
          @appointments[own.people[0]].silent.add(other)
        }
      }

      @call_off(own)
    }
    :resume => {
      @away.swap_remove(who)
      if session is some(own) { @appointments[own.people[0]].silent.swap_remove(who) }
    }
    :end => if session is some(own) {
      @close_diaries(own.people, :ended)
      for other in own.people { @leave(other) }
    }
    :relieve => if session is some(own) and who != own.people[0] {
      @appointments[own.people[0]].leavers.push_unique(who)
    }
    :stay => if session is some(own) {
      @appointments[own.people[0]].leavers.retain(other => other != who)
      if @offer_of(own.people[0]) is some(open) and open.swap?.leaver == who { @call_off(open) }
    }
    :follow => if session is some(own) { @diaries[who] = Diary { sessions: [own.id] } }
    :length => @set_length(who, minutes)
  }

  @make_offers()
}

fn Model.is_available(self, member: Int, who: Int) -> Bool {
  @is_free(member) and not @refusals.has((who, member)) and not @refusals.has((member, who))
}

fn Model.offer_relief(edit self, session: Group) {
  who = session.people[0]
  appointment = copy @appointments[who]
  if not appointment.silent.is_empty() { return }
  for leaver in appointment.leavers {
    for newcomer in copy @line {
      if not @is_available(newcomer, who) or appointment.banned.has(newcomer) { continue }
      people = session.people.map(other => if other == leaver { newcomer } else { other })
      if not teams[who].has(people[1..].sorted()) { continue }
      agreed = Set.of(people.filter(other => other != newcomer and never_asked.has(other)))
      @offers_made += 1
      @groups.push(Group { id: @offers_made, people, agreed, swap: Swap { leaver, newcomer } })

      return
    }
  }
}

fn Model.make_offers(edit self) {
  for who in copy @line {
    if who >= teams.size { continue }
    if @session_of(who) is some(session) and @offer_of(who) is none { @offer_relief(session) }
    if not @is_free(who) { continue }
    possible = teams[who]
      .filter(team => team.size == needed_for(@lengths[who]))
      .filter(team => team.all(member => @is_available(member, who)))
      .map(team => @line.filter(member => team.has(member)))
    best = possible.min_by(team => team.map(member => @line.find(member) else panic("in line")))
      else continue
    @offers_made += 1
    @groups.push(Group { id: @offers_made, people: [who] + best })
  }
}

fn apply_to(edit real: Board, step: Step, profile: Profile, minutes: Minutes, turn: Int) {
  name = profile.name
  ids = real.matches.values().filter(found => found.parties.has(name)).map(found => found.id)
  id = ids.max() else 0
  match step {
    :join => real.join(profile, waiter("{turn}"), noon)
    :confirm => real.confirm(name, id, noon)
    :decline => real.decline(name, id)
    :cancel => real.cancel(name)
    :die => real.drop_dead(
      Set.of(
        real.waiting.values().filter(post => post.name() != name).map(post => post.waiter)
          + real.followers.keys()
      )
    )
    :lapse => real.lapse(id)
    :resume => real.resume(name)
    :end => real.end_session(ids.min() else 0)
    :relieve => real.relieve(name, noon)
    :stay => real.stay(name)
    :follow => real.follow(name, waiter("{name}"))
    :length => real.set_length(name, minutes)
  }
}

// The report has a heading for each person who's waiting, with a reason under it, and for no other.
fn expect_explained(real: Board, waiting: [Profile], leavers: [Profile]) {
  lines = status.describe(real, noon).lines().map(line => copy line)
  expect lines.count(line => line.contains(" has waited ")) == waiting.size + leavers.size
  for profile in leavers {
    heading = lines.find("  {profile.name} has waited 0m 0s for relief")
    expect heading is some(at) and lines.get(at + 1)?.starts_with("    ") == true
  }

  for profile in waiting {
    heading = lines.find_where(line => line.contains(" {profile.name} ("))
    expect heading is some(at) and lines.get(at + 1)?.starts_with("  ") == true
  }
}

// Returns the sessions that there were, and whether each began at a handover.
fn compare_with_model(steps: [Step], actors: [Int]) -> Map<Int, Bool> {
  people = cast()
  var rng = random.new(each(0..100))
  var real = Board.new()
  var model = Model {}
  var sessions = Map<Int, Bool>()
  for turn in 0..1500 {
    step = steps[rng.below(steps.size)]
    who = actors[rng.below(actors.size)]
    minutes = new_lengths[rng.below(new_lengths.size)]
    apply_to(edit real, step, people[who], minutes, turn) catch board.Refusal(_) {}
    real.make_offers()
    model.apply(step, who, minutes)

    expect real.matches
        .map(
          (id, found) => (id, found.is_session(), found.parties.posts().map(post => post.profile))
        )
        .sorted_by(row => row.0)
      == model.groups.map(
        group => (group.id, group.is_real(), group.people.map(at => model.profile(people, at)))
      )
    expect real.waiting.values().sorted_by(post => post.place).map(post => post.profile)
      == model.line.filter(at => model.present.has(at)).map(at => model.profile(people, at))
    for id, found in real.matches {
      if found.is_session() {
        expect found.as_started().minutes() == model.first_lengths[id]
      }
    }

    expect real.followers.values().map(trail => Diary {
      sessions: trail.sessions().map(id => real.record(id).id),
      ending: trail.ending,
    }) == model.diaries.values()

    if turn % 25 == 0 {
      leavers = model.groups
        .filter(group => group.is_real())
        .flat_map(group => model.appointments[group.people[0]].leavers)
      expect_explained(
        real,
        model.present.keys().map(at => people[at]),
        leavers.map(at => people[at]),
      )
      expect json.decode_saved<Board>(json.encode(real)) == real
    }

    for group in model.groups {
      if group.is_real() { sessions[group.id] = group.swap is not none }
    }
  }

  sessions
}

test "the board agrees with a plain queue" {
  set_time_limit(120s)

  // Most steps are joins and confirmations, or few offers would become sessions.
  steps = List.filled(5, Step.join) + List.filled(6, Step.confirm) + Step.all
  everyone = List.filled_by(cast().size, at => at)
  expect compare_with_model(steps, everyone).size >= 3  // So the run got past the handshake.
}

test "the board agrees with a plain queue when relief is common" {
  set_time_limit(120s)
  steps = List.filled(10, Step.join) + List.filled(20, Step.confirm) + List.filled(6, Step.relieve)

  // Cat and Fay are left out, since each has only one possible interpreter.
  expect compare_with_model(steps + Step.all, [0, 3, 4, 5, 6, 7]).values().has(true)
}

test "the board agrees with a plain queue when lengths often change" {
  set_time_limit(120s)
  steps = List.filled(10, Step.join) + List.filled(20, Step.confirm) + List.filled(6, Step.relieve)
  steps_with_lengths = steps + List.filled(15, Step.length) + Step.all
  expect compare_with_model(steps_with_lengths, [0, 3, 4, 5, 6, 7]).size >= 3
}
