// Reads and checks what commands have printed.
import json
import server/scenarios { CommandResult, HostProcess }
import ./commands { meet }

pub fn last_line(output: Str) -> Text { copy output.lines().last() else "" }

pub fn refusal(message: Str) -> CommandResult {
  CommandResult { exit_code: 4, stderr: "meet: {message}\n" }
}

// Returns what it has printed in short, as in "offer 2, offer_closed 2".
pub fn told(process: HostProcess) -> Text {
  process.stdout()
    .lines()
    .map(line => {
      message = json.parse(line)
      "{message.at("type").text()} {message.at("id").int()}"
    })
    .join(", ")
}

// Returns the length in each line that has one, of those that it has printed.
pub fn lengths(process: HostProcess) -> List<Int> {
  process.stdout()
    .lines()
    .filter(line => line.contains(`"minutes":`))
    .map(line => json.parse(line).at("minutes").int())
}

pub fn has_record(process: HostProcess) -> Bool { process.stdout().contains(`"type":"session"`) }

// Returns the record that they were all given, leaving out any who got none.
pub fn record_of(parties: [HostProcess]) -> Text? {
  records = parties.filter(party => has_record(party)).map(party => last_line(party.stdout()))
  expect records.all(record => record == records[0])
  "{try records.first()}\n"
}

// Returns the record that the board has for them all, or "" if they're in no session.
pub fn saved_record(people: [Str]) -> Text {
  records = people.map(who => meet("record {who}").stdout)
  expect records.all(record => record == records[0])
  records[0]
}

pub fn with_minutes(record: Str, was: Int, now: Int) -> Text {
  expect record.contains("\"minutes\":{was}")
  record.replace("\"minutes\":{was}", "\"minutes\":{now}")
}

pub fn headings() -> List<Text> {
  meet("status").stdout.lines().filter(line => line.contains(" has waited ")).map(line => copy line)
}

pub fn sessions() -> List<Text> {
  meet("status").stdout.lines().filter(line => line.starts_with("session ")).map(line => copy line)
}

// Expects that they all finish with one and the same record, which has these people in it.
pub fn expect_session(parties: [HostProcess], caller: Str, interpreters: Str) {
  for party in parties { expect party.wait_for_exit(1s) == 0 }
  records = parties.map(party => last_line(party.stdout()))
  expect records.all(record => record == records[0])
  expect records[0].starts_with(`{"type":"session",`)
  quoted = interpreters.words().map(name => "\"{name}\"").join(",")
  expect records[0].contains("\"caller\":\"{caller}\",\"interpreters\":[{quoted}],")
}

pub fn expect_over(process: HostProcess, id: Int, why: Str) {
  expect process.wait_for_exit(1s) == 0
  expect last_line(process.stdout()) == "\{\"type\":\"session_over\",\"id\":{id},\"why\":\"{why}\"}"
}
