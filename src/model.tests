// Compares the board with a plain queue, written from the spec, over many runs of random steps.
import json
import random
import ./board { Board }
import ./posts { Profile }
import ./samples { caller, interpreter, noon, waiter }
import ./status

fn cast() -> List<Profile> {
  [
    caller("ann", minutes: 90),
    caller("cat", "asl spanish"),
    caller("fay", specialties: "legal", exclusions: "böb"),
    caller("ida"),
    interpreter("bob", "asl spanish", "legal"),
    interpreter("dan", exclusions: "eve"),
    interpreter("ève", specialties: "legal", exclusions: "ida"),
  ]
}

// People are positions in the cast. These are each caller's possible teams, worked out by hand.
const teams: List<List<List<Int>>> = [[[4, 5], [4, 6]], [[4]], [[6]], [[4], [5]]]

type Step = join | confirm | decline | cancel | die | lapse | resume | end

data Group { id: Int, people: List<Int>, agreed: Set<Int> = Set() }

fn Group.is_real(self) -> Bool { @agreed.size == @people.size }

data Model {
  // Everyone who has a place, in order, whether they're waiting, in a session or expected back.
  line: List<Int> = [],
  present: Set<Int> = Set(),
  away: Set<Int> = Set(),
  refusals: Set<(Int, Int)> = Set(),
  groups: List<Group> = [],
  offers_made: Int = 0,
}

fn Model.group_of(self, who: Int) -> Group? { @groups.first_where(group => group.people.has(who)) }

fn Model.is_free(self, who: Int) -> Bool {
  @present.has(who) and not @away.has(who) and @group_of(who) is none
}

fn Model.break_up(edit self, who: Int) { @groups.retain(group => not group.people.has(who)) }

fn Model.leave(edit self, who: Int) {
  @break_up(who)
  @present.swap_remove(who)
  @line.retain(other => other != who)
}

fn Model.apply(edit self, step: Step, who: Int) {
  group = @group_of(who)
  in_session = group?.is_real() == true
  offer = if in_session { none } else { group }
  match step {
    :join => if not in_session and @present.add(who) {
      @line.push_unique(who)
      @away.swap_remove(who)
      @refusals.retain(pair => pair.0 != who)
    }
    :confirm => for edit own in @groups {
      if not own.people.has(who) { continue }
      own.agreed.add(who)
      if own.is_real() { @present.retain(other => not own.people.has(other)) }
    }
    :decline => if offer is some(own) {
      for other in own.people { @refusals.add((who, other)) }
      @break_up(who)
    }
    :cancel => @leave(who)
    :die => if @present.has(who) { @leave(who) }
    :lapse => if offer is some(own) {
      @away.extend(own.people.filter(other => not own.agreed.has(other)))
      @break_up(who)
    }
    :resume => @away.swap_remove(who)
    :end => if in_session and group is some(own) {
      for other in own.people { @leave(other) }
    }
  }

  @make_offers()
}

fn Model.make_offers(edit self) {
  for who in copy @line {
    if who >= teams.size or not @is_free(who) { continue }
    possible = teams[who]
      .filter(team => team.all(member => {
        @is_free(member) and not @refusals.has((who, member)) and not @refusals.has((member, who))
      }))
      .map(team => @line.filter(member => team.has(member)))
    best = possible.min_by(team => team.map(member => @line.find(member) else panic("in line")))
      else continue
    @offers_made += 1
    @groups.push(Group { id: @offers_made, people: [who] + best })
  }
}

fn apply_to(edit real: Board, step: Step, profile: Profile, turn: Int) {
  name = profile.name
  id = real.match_of(name)?.id else 0
  match step {
    :join => real.join(profile, waiter("{turn}"), noon)
    :confirm => real.confirm(name, id, noon)
    :decline => real.decline(name, id)
    :cancel => real.cancel(name)
    :die => real.drop_dead(
      Set.of(real.waiting.values().filter(post => post.name() != name).map(post => post.waiter))
    )
    :lapse => real.lapse(id)
    :resume => real.resume(name)
    :end => real.end_session(id)
  }
}

// The report has a heading for each person who's waiting, with a reason under it, and for no other.
fn expect_explained(real: Board, waiting: [Profile]) {
  lines = status.describe(real, noon).lines().map(line => copy line)
  expect lines.count(line => line.contains(" has waited ")) == waiting.size
  for profile in waiting {
    heading = lines.find_where(line => line.contains(" {profile.name} ("))
    expect heading is some(at) and lines.get(at + 1)?.starts_with("  ") == true
  }
}

test "the board agrees with a plain queue" {
  people = cast()
  var rng = random.new(each(0..100)), real = Board.new(), model = Model {}, sessions = Set<Int>()

  // Most steps are joins and confirmations, or few offers would become sessions.
  steps = List.filled(5, Step.join) + List.filled(6, Step.confirm) + Step.all
  for turn in 0..1500 {
    step = steps[rng.below(steps.size)]
    who = rng.below(people.size)
    apply_to(edit real, step, people[who], turn) catch board.Refusal(_) {}
    real.make_offers()
    model.apply(step, who)

    expect real.matches
        .map(
          (id, found) => (id, found.is_session(), found.parties.posts().map(post => post.profile))
        )
        .sorted_by(row => row.0)
      == model.groups.map(group => (group.id, group.is_real(), group.people.map(at => people[at])))
    expect real.waiting.values().sorted_by(post => post.place).map(post => post.profile)
      == model.line.filter(at => model.present.has(at)).map(at => people[at])
    if turn % 25 == 0 {
      expect_explained(real, model.present.keys().map(at => people[at]))
      expect json.decode_saved<Board>(json.encode(real)) == real
    }

    sessions.extend(model.groups.filter(group => group.is_real()).map(group => group.id))
  }

  expect sessions.size >= 3  // So the run got past the handshake.
}
