// Short ways for tests to write people, and boards with them.
import ./board { Board }
import ./names { Name }
import ./posts { Minutes, Post, Profile, WaiterId }

pub const noon = Moment.from_seconds(43_200)

pub fn name(text: Str) -> Name { Name.read(text) else panic("a sample name is valid") }

pub fn names_in(words: Str) -> List<Name> { words.words().map(word => name(word)) }

pub fn interpreter(
  who: Str,
  languages: Str = "asl",
  specialties: Str = "",
  exclusions: Str = "",
) -> Profile {
  Profile {
    name: name(who),
    role: :interpreter,
    languages: names_in(languages),
    specialties: names_in(specialties),
    exclusions: names_in(exclusions),
    answer_within: 30s,
  }
}

pub fn caller(
  who: Str,
  languages: Str = "asl",
  specialties: Str = "",
  exclusions: Str = "",
  minutes: Minutes = 30,
) -> Profile {
  Profile { ..interpreter(who, languages, specialties, exclusions), role: :caller(minutes) }
}

// Each sample person's process is named after them.
pub fn waiter(who: Str) -> WaiterId { WaiterId(copy who) }

pub fn post_of(profile: Profile, place: Int = 0) -> Post {
  Post { profile, waiter: waiter("{profile.name}"), place, since: noon }
}

// The people arrived in this order. They're listed in reverse, so that only their places count.
pub fn posts_of(people: [Profile]) -> List<Post> {
  var posts = List<Post>()
  for place, profile in reverse people { posts.push(post_of(profile, place)) }
  posts
}

// Offers are made after each arrival, as they are in a turn.
pub fn arrive(edit current: Board, people: [Profile]) {
  for profile in people {
    current.join(profile, waiter("{profile.name}"), noon)
    current.make_offers()
  }
}

pub fn board_with(people: [Profile]) -> Board {
  var current = Board.new()
  arrive(edit current, people)
  current
}
