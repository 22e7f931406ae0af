// meet FOLDER COMMAND …
//
// Reads the command line, runs the command and turns its outcome into an exit code.
import cli
import io
import sockets
import system
import ./board { Board, Match, Refusal }
import ./deadlines
import ./folder { Damaged, Folder }
import ./follower
import ./line
import ./messages
import ./names { Name }
import ./output { print_record }
import ./posts { Minutes, Profile, Role }
import ./presence { Forgotten, Presence }
import ./status
import ./trouble { Trouble }
import ./turns
import ./waiter { PlaceLost }

// Pairs waiting callers with waiting sign language interpreters, through a folder that they share.
data Meet { folder: cli.File, command: Command }

type Command =
  // wait for interpreters, and print the session record
  | caller(name: TypedName, CallerNeeds, Answering)
  // wait for a caller, and print the session record
  | interpreter(name: TypedName, InterpreterSkills, Answering)
  | confirm(name: TypedName, offer: Int)  // say yes to an offer
  | decline(name: TypedName, offer: Int)  // say no to an offer, and go on waiting
  | resume(name: TypedName)  // take offers again, after leaving one unanswered
  | cancel(name: TypedName)  // cancel a wait or a session. Partners keep their places
  | end(session: Int)  // end a session, so that its parties can post again
  | length(name: TypedName, minutes: Minutes)  // correct the length of a caller's appointment
  | relieve(name: TypedName)  // ask for a replacement for an interpreter in a session
  | stay(name: TypedName)  // withdraw a request for relief
  | follow(name: TypedName)  // print each record of someone's appointment, until their part is over
  | record(name: TypedName)  // print the record of the session that someone is in
  | status  // show who is waiting and why, and the sessions in progress

// The next two can't be one, since --help words their options differently.
data CallerNeeds {
  language: Languages,          // a language that each interpreter must have
  specialty: List<TypedNames>,  // a specialty that each interpreter must have
  exclude: List<TypedNames>,    // an interpreter with a conflict of interest
  minutes: Minutes = 30,        // the appointment's length. Over 60 needs two interpreters
}

data InterpreterSkills {
  language: Languages,          // a language that you work in
  specialty: List<TypedNames>,  // a specialty that you have
  exclude: List<TypedNames>,    // a caller or a colleague with a conflict of interest
}

data Answering {
  ask: Bool,                        // print each offer, and wait for `confirm` or `decline`
  answer_within: AnswerTime = 30s,  // how long you may need to answer an offer
}

Meet is cli.Cli { folder as "FOLDER", command as "COMMAND" }

CallerNeeds is cli.Cli {
  language as "-l --language NAMES"
  specialty as "-s --specialty NAMES"
  exclude as "-x --exclude NAMES"
}

InterpreterSkills is cli.Cli {
  language as "-l --language NAMES"
  specialty as "-s --specialty NAMES"
  exclude as "-x --exclude NAMES"
}

Answering is cli.Cli { answer_within as "--answer-within DURATION" }

type TypedName = Text
  where Name.read(it) is not none, "must be one printable name, with no comma or semicolon"

// The value of -x=bob is "=bob", which would exclude nobody.
type TypedNames = Text
  where names.read_list(it) is not none,
    "must be printable names, with commas between them and no semicolon",
    not it.starts_with("="), "can't begin with =, so put a space after the option"

type AnswerTime = Duration where it >= 1s
type Languages = List<TypedNames> where it.size > 0, "is required"

const failed: u8 = 1
const canceled: u8 = 3
const refused: u8 = 4

fn name_of(typed: TypedName) -> Name { Name.read(typed) else panic("its type has checked it") }

fn names_in(lists: [TypedNames]) -> List<Name> {
  Set.of(lists.flat_map(typed => names.read_list(typed) else panic("its type has checked it")))
    .keys()
}

fn profile_of(
  name: TypedName,
  role: Role,
  languages: [TypedNames],
  specialties: [TypedNames],
  exclusions: [TypedNames],
  answering: Answering,
) -> Profile {
  Profile {
    name: name_of(name),
    role,
    languages: names_in(languages),
    specialties: names_in(specialties),
    exclusions: names_in(exclusions),
    answer_within: answering.answer_within,
    asks: answering.ask,
  }
}

// There's only one way to get a record or an ending to print, and only one to save the board.
claim never uses messages.session except [output.durable_record]
claim never uses messages.session_over except [output.print_ending]
claim never uses io.save except [turns.change_locked]

// Outside a turn, nothing changes any file but a waiter's own folder, what's in it, an offer's
// clock and the tickets.
claim never uses files except [
  files.read,
  io.lock,
  io.sync,
  turns.change_locked,
  Presence.open,
  Presence.clear_bell,
  Presence.clear_nudge,
  presence.start_clock,
  line.Ticket.renew,
  line.discard,
]

// There's no way to a turn but through the line. The other locks are a waiter's own, and probes.
claim never uses io.lock except [
  line.wait_for_lock,
  Presence.open,
  presence.is_alive,
  Folder.is_held_for,
]

claim before turns.change_locked(_, _, _) { line.wait_for_lock returned _ }

// Nothing lapses an offer without looking at its clock.
claim never uses Board.lapse except [deadlines.Deadlines.lapse_overdue]

// A party is owed its record, so it sits out a failure to sync or print that too.
fn deliver_record(desk: Folder, session: Match) {
  proved require board.is_real(session)

  var trouble = Trouble.new()
  loop {
    as_cleanup(() => print_record(desk, session)) catch error {
      trouble.sit_out(error)
      continue
    }

    return
  }
}

// A refusal that says that a session is in progress waits until that's sure to outlast a power cut.
fn with_durable_refusal<T, E>(desk: Folder, attempt: fn() -> T fails Refusal | E) -> T {
  attempt() catch Refusal(refusal) {
    if refusal is :in_session(_, _) | :too_long(_) { desk.make_durable() }
    fail refusal
  }
}

fn wait(desk: Folder, profile: Profile) -> u8 {
  (is_matched, received) = sockets.until_signal([:int, :term, :hup], waiter.grace, () => {
    found = with_durable_refusal(desk, () => waiter.wait_for_session(desk, profile))
    session = found else return false
    deliver_record(desk, session.as_started())
    true
  })

  if is_matched { return 0 }
  if received is some(signal) { Signals.exit_with_signal(signal) }
  report(canceled, "the wait was canceled")
}

fn change<E>(desk: Folder, step: fn(edit Board) fails E) -> u8 {
  _ = with_durable_refusal(desk, () => turns.take_turn(desk, step))
  desk.make_durable()  // A repeated command saves nothing, and the first may have been cut short.
  0
}

// For a party whose process died after it had confirmed.
fn show_record(desk: Folder, name: Name) -> u8 {
  session = turns.take_turn(desk, _ => {}).session_of(name) else fail Refusal.not_in_session(name)
  print_record(desk, session)
  0
}

fn show_status(desk: Folder) -> u8 {
  if desk.is_held_for(2s) { io.write_stdout(status.lock_warning) }
  seen = turns.preview(desk)
  if seen.matches.any((_, found) => found.is_session()) { desk.make_durable() }
  io.write_stdout(status.describe(seen, Clock.now()))
  0
}

fn run(desk: Folder, command: Command) -> u8 {
  match command {
    :caller(name, CallerNeeds { language, specialty, exclude, minutes }, answering) =>
      wait(desk, profile_of(name, :caller(minutes), language, specialty, exclude, answering))
    :interpreter(name, InterpreterSkills { language, specialty, exclude }, answering) =>
      wait(desk, profile_of(name, :interpreter, language, specialty, exclude, answering))
    :confirm(name, id) =>
      change(desk, (edit board) => board.confirm(name_of(name), id, Clock.now()))
    :decline(name, id) => change(desk, (edit board) => board.decline(name_of(name), id))
    :resume(name) => change(desk, (edit board) => board.resume(name_of(name)))
    :cancel(name) => change(desk, (edit board) => board.cancel(name_of(name)))
    :length(name, minutes) => change(desk, (edit board) => board.set_length(name_of(name), minutes))
    :relieve(name) => {
      sent = Clock.now()
      change(desk, (edit board) => board.relieve(name_of(name), sent))
    }
    :stay(name) => change(desk, (edit board) => board.stay(name_of(name)))
    :follow(name) => {
      follower.follow(desk, name_of(name))
      0
    }
    :record(name) => show_record(desk, name_of(name))
    :status => show_status(desk)
    :end(id) => change(desk, (edit board) => board.end_session(id))
  }
}

fn explain(refusal: Refusal) -> Text {
  match refusal {
    :already_waiting(name) => "{name} is already waiting"
    :in_session(name, id) => "{name} is still in session {id}"
    :no_offer(name, id) => "offer {id} isn't open to {name}"
    :no_session(id) => "session {id} isn't in progress"
    :not_waiting(name) => "{name} isn't waiting"
    :not_in_session(name) => "{name} isn't in a session"
    :not_interpreting(name) => "{name} isn't an interpreter in a session"
    :not_caller(name) => "{name} is an interpreter, and only a caller has a length"
    :too_long(id) => "that length needs two interpreters, and session {id} has one"
    :no_request(name) => "{name} hasn't asked for relief"
    :unknown(name) => "{name} isn't waiting or in a session"
  }
}

fn report(exit_code: u8, message: Str) -> u8 {
  io.report(exit_code, "meet: {system.unquoted_line(message)}")
}

fn main() -> u8 {
  options = cli.read<Meet>("meet") catch e { return cli.report(e) }
  run(Folder { top: options.folder.path() }, options.command) catch e {
    match e {
      Refusal(refusal) => report(refused, explain(refusal))
      Damaged(damage) => report(failed, "board.json is damaged: {damage.reason}")
      PlaceLost(_) => report(failed, "the place was lost with the folder or the board")
      Forgotten(_) => report(failed, "the folder no longer knows this follower")
      io.Error(error) => report(failed, error.unquoted())
    }
  }
}
