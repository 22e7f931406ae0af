// Where many tests start from.
import server/scenarios { HostProcess }
import ./commands { accepted, arrive }

// Makes session 1 of these people, and confirms it for those who ask.
pub fn first_session(people: [Str]) {
  parties = people.map(person => arrive("{person} -l asl"))
  for person in people {
    if person.contains("--ask") { accepted(["confirm {person.words().list()[1]} 1"]) }
  }

  for party in parties { expect party.wait_for_exit(1s) == 0 }
}

pub fn long_session() {
  first_session(["caller ann --minutes 90", "interpreter bob", "interpreter dan"])
}

pub type OfferKind = short | long | relief

// Who the third is depends on the offer: Cat, who is behind Ann in the queue; Bob, who is to work
// with Eve; or the follower of Bob, whom Eve is to relieve. In that last case, Ann is a follower
// too.
pub data Handshake { id: Int, ann: HostProcess, eve: HostProcess, third: HostProcess }

// Makes an offer between Ann and Eve that lacks only Ann's confirmation. A first offer lapses after
// 10 s, since a file operation that's held up for 30 s fails, as on a hung disk.
pub fn lacking_only_ann(kind: OfferKind, eve_asks: Bool = false) -> Handshake {
  options = "-l asl --answer-within 10s"
  (id, ann, third) = match kind {
    :short => (1, arrive("caller ann {options} --ask"), arrive("caller cat -l asl"))
    :long =>
      (1, arrive("caller ann {options} --ask --minutes 90"), arrive("interpreter bob {options}"))
    :relief => {
      first_session(["caller ann --ask", "interpreter bob"])
      accepted(["relieve bob"])
      (2, arrive("follow ann"), arrive("follow bob"))
    }
  }

  eve = arrive("interpreter eve {options}{if eve_asks { " --ask" } else { "" }}")
  if eve_asks { accepted(["confirm eve {id}"]) }
  Handshake { id, ann, eve, third }
}

// Tries each kind of offer. Returns its id, and the waiters who are in it.
pub fn each_offer_lacking_only_ann() -> (Int, List<HostProcess>) {
  kind = each(OfferKind.all)
  Handshake { id, ann, eve, third } = lacking_only_ann(kind, eve_asks: each(false, true))
  match kind {
    :short => (id, [ann, eve])
    :long => (id, [ann, third, eve])
    :relief => (id, [eve])
  }
}

// The version before relief saved this. Session 1 is Ann with Bob, and neither had --ask.
pub const board_before_relief: [u8] = embed "../../golden/board_before_relief.json"
