// Runs copies of the real main on one simulated machine, which has an empty folder, desk.
import server/scenarios { CommandResult, HostProcess, run_command, start_command }
import /src/main

pub fn with_desk(scene: fn()) {
  scenarios.run(main.main, autostart: false, files: [("desk/.keep", "")], scene)
}

pub fn meet(arguments: Str) -> CommandResult { run_command("desk {arguments}") }

// Starts a waiter, and gives everyone time to do all that they can.
pub fn arrive(arguments: Str) -> HostProcess {
  process = start_command("desk {arguments}")
  scenarios.wait(1s)
  process
}

pub fn accepted(commands: [Str]) {
  for command in commands {
    expect (command, meet(command)) == (command, CommandResult {})
    scenarios.wait(1s)
  }
}

// Starts them all at once, and gives them time to finish.
pub fn rush(commands: [Str]) -> List<HostProcess> {
  processes = commands.map(command => start_command("desk {command} -l asl"))
  scenarios.wait(5s)
  processes
}

pub fn finish(process: HostProcess) { expect process.wait_for_exit(1m) is not none }
