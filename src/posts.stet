// What a waiting person posts, and who may serve whom.
import time
import ./names { Name }

pub type Minutes = Int where it >= 1
pub type Role = caller(minutes: Minutes) | interpreter

// A caller needs all of the languages and specialties here, and an interpreter offers them.
pub data Profile {
  name: Name,
  role: Role,
  languages: List<Name>,
  specialties: List<Name> = [],
  exclusions: List<Name> = [],
  answer_within: time.Seconds,
  // Whether the person answers each offer. Earlier versions didn't save it, so theirs are asked.
  asks: Bool = true,
}

// Identifies one waiting process. Unlike a name or a pid, it's never used again.
pub type WaiterId = distinct Text

pub data Post {
  profile: Profile,
  waiter: WaiterId,
  // The position in the queue. A lower number has waited longer, whatever the clock does.
  place: Int,
  since: Moment,
  // The people who aren't offered to this person again during this wait.
  declined: List<Name> = [],
  // The offer that this person left unanswered. They're passed over until they resume, or they
  // would hold up one partner after another.
  missed_offer: Int? = none,
}

pub fn Post.name(self) -> read Name { @profile.name }
pub fn Post.is_caller(self) -> Bool { @profile.role is :caller(_) }

// Returns every name in this post, whether of a person, a language or a specialty.
pub fn Post.names(self) -> List<Name> {
  [@name()] + @profile.languages + @profile.specialties + @profile.exclusions + @declined
}

const longest_alone_minutes = 60

pub fn team_size_for(minutes: Minutes) -> Int {
  if minutes > longest_alone_minutes { 2 } else { 1 }
}

// Returns how many interpreters this person needs.
pub fn Post.team_size(self) -> Int {
  match @profile.role {
    :caller(minutes) => team_size_for(minutes)
    :interpreter => 0
  }
}

// A conflict counts whichever of the two declared it.
pub fn in_conflict(one: Post, other: Post) -> Bool {
  claim result == not no_conflict(one, other)

  one.excludes(other) or other.excludes(one)
}

fn Post.excludes(self, other: Post) -> Bool {
  bare = other.name().without_accents()
  @profile.exclusions.any(name => name.without_accents() == bare)
}

pub type Obstacle = language(Name) | specialty(Name) | conflict | declined | relieved

// Returns the first reason why this interpreter can't serve this caller.
pub fn obstacle(caller: Post, interpreter: Post) -> Obstacle? {
  claim (result is none) == suits(caller, interpreter)

  needed = caller.profile
  offered = interpreter.profile
  if needed.languages.first_where(name => not offered.languages.has(name)) is some(missing) {
    return :language(missing)
  }

  if needed.specialties.first_where(name => not offered.specialties.has(name)) is some(missing) {
    return :specialty(missing)
  }

  if in_conflict(caller, interpreter) { return :conflict }
  if caller.declined.has(interpreter.name()) or interpreter.declined.has(caller.name()) {
    return :declined
  }

  none
}

// The rules are stated again below for the claims, and call none of the code above.

pub spec fn no_conflict(one: Post, other: Post) -> Bool {
  opaque

  claim if result { no_exact_conflict(one, other) }

  (every name in one.profile.exclusions { are_unlike(name, other.profile.name) })
    and (every name in other.profile.exclusions { are_unlike(name, one.profile.name) })
}

spec fn are_unlike(one: Name, other: Name) -> Bool {
  one.without_accents() != other.without_accents()
}

// This is all that earlier versions made sure of, and their sessions stand.
pub spec fn no_exact_conflict(one: Post, other: Post) -> Bool {
  (every name in one.profile.exclusions { name != other.profile.name })
    and (every name in other.profile.exclusions { name != one.profile.name })
}

pub spec fn suits_but_for_conflicts(caller: Post, interpreter: Post) -> Bool {
  (every name in caller.profile.languages { interpreter.profile.languages.has(name) })
    and (every name in caller.profile.specialties { interpreter.profile.specialties.has(name) })
    and not caller.declined.has(interpreter.profile.name)
    and not interpreter.declined.has(caller.profile.name)
}

pub spec fn suits(caller: Post, interpreter: Post) -> Bool {
  suits_but_for_conflicts(caller, interpreter) and no_conflict(caller, interpreter)
}
