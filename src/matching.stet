// Chooses who is offered to whom, among the people who are free.
import ./names { Name }
import ./posts { Post, in_conflict, no_conflict, no_exact_conflict, obstacle, suits }

pub data Parties { caller: Post, interpreters: List<Post> }

pub fn Parties.posts(self) -> List<Post> { [@caller] + @interpreters }

pub fn Parties.has(self, name: Name) -> Bool {
  @caller.name() == name or @interpreters.any(member => member.name() == name)
}

pub fn Parties.have_conflict(self) -> Bool {
  claim result == not heeds_exclusions(self)

  @interpreters.any(one => {
    in_conflict(@caller, one)
      or @interpreters.any(other => one.name() != other.name() and in_conflict(one, other))
  })
}

// Returns the longest-waiting caller who can be fully served, with the interpreters to do it.
pub fn next_parties(free: [Post]) -> Parties? {
  claim (result is none) == (every post in free { not can_be_served(post, free) })
  claim if result is some(parties) {
    is_sound(parties)
      and has_no_spare(parties.caller, parties.interpreters)
      and heeds_exclusions(parties)
      and free.has(parties.caller)
      and every member in parties.interpreters { free.has(member) }
  }

  // Nobody who has waited longer could have been served.
  claim if result is some(parties) {
    every post in free {
      if can_be_served(post, free) { parties.caller.place <= post.place }
    }
  }

  claim if result is some(parties) {
    has_waited_longest(parties.caller, parties.interpreters, free)
  }

  caller = try free.filter(post => find_team(post, free) is not none).min_by(post => post.place)
  Parties { caller, interpreters: try find_team(caller, free) }
}

// Returns the interpreters who have been free longest, of those who can serve this caller together.
pub fn find_team(caller: Post, free: [Post]) -> List<Post>? {
  claim (result is not none) == can_be_served(caller, free)
  claim if result is some(team) {
    is_full_team(caller, team)
      and has_no_spare(caller, team)
      and are_clear(caller, team)
      and every member in team { free.has(member) }
  }

  claim if result is some(team) { has_waited_longest(caller, team, free) }

  if not caller.is_caller() { return none }
  suitable = free.filter(post => not post.is_caller() and obstacle(caller, post) is none)
  if caller.team_size() == 1 { return [try suitable.min_by(post => post.place)] }

  first = try suitable
    .filter(one => suitable.any(other => can_pair(one, other)))
    .min_by(post => post.place)
  second = try suitable.filter(other => can_pair(first, other)).min_by(post => post.place)
  prove free.has(first) and may_serve(caller, first)
  prove free.has(second) and may_serve(caller, second)
  prove may_work_together(first, second) and no_conflict(second, first)
  [first, second]
}

pub fn can_pair(one: Post, other: Post) -> Bool {
  claim result == may_work_together(one, other)

  one.name() != other.name() and not in_conflict(one, other)
}

// The rules are stated again below for the claims, and call none of the code above.

pub spec fn may_serve(caller: Post, post: Post) -> Bool {
  post.profile.role is :interpreter and suits(caller, post)
}

pub spec fn may_work_together(one: Post, other: Post) -> Bool {
  one.profile.name != other.profile.name and no_conflict(one, other)
}

pub spec fn is_full_team(caller: Post, team: [Post]) -> Bool {
  :caller(minutes) = caller.profile.role else return false
  (every member in team {
    member.profile.role is :interpreter
      and posts.suits_but_for_conflicts(caller, member)
      and no_exact_conflict(caller, member)
  })
    and if team.size == 1 {
      minutes <= 60
    } else {
      team.size == 2
        and team[0].profile.name != team[1].profile.name
        and no_exact_conflict(team[0], team[1])
    }
}

// This holds for a first match as it's made. A session that's shortened keeps both interpreters.
pub spec fn has_no_spare(caller: Post, team: [Post]) -> Bool {
  team.size == 1 or (caller.profile.role is :caller(minutes) and minutes > 60)
}

// This holds for every match. One that an earlier version made may not heed exclusions as well.
pub spec fn is_sound(parties: Parties) -> Bool {
  is_full_team(parties.caller, parties.interpreters)
}

// No party has excluded another, with or without their accents.
pub spec fn heeds_exclusions(parties: Parties) -> Bool {
  opaque
  are_clear(parties.caller, parties.interpreters)
}

pub spec fn are_clear(caller: Post, team: [Post]) -> Bool {
  every one in team {
    no_conflict(caller, one) and every other in team {
      one.profile.name == other.profile.name or no_conflict(one, other)
    }
  }
}

pub spec fn can_be_served(caller: Post, free: [Post]) -> Bool {
  :caller(minutes) = caller.profile.role else return false
  any one in free {
    may_serve(caller, one)
      and (minutes <= 60
        or any other in free { may_serve(caller, other) and may_work_together(one, other) })
  }
}

// No other full team has a member who has been free longer than the first of this one, and no
// other partner for that one has been free longer than the second.
pub spec fn has_waited_longest(caller: Post, team: [Post], free: [Post]) -> Bool {
  every one in free {
    if may_serve(caller, one) {
      match team {
        [only] => only.place <= one.place
        [first, second] => (not may_work_together(first, one) or second.place <= one.place)
          and every other in free {
            if may_serve(caller, other) and may_work_together(one, other) {
              first.place <= one.place
            }
          }
        else => false
      }
    }
  }
}
