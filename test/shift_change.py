#!/usr/bin/env python3
# Relieves many sessions at once with real processes, while a crowd of interpreters is free.
# Usage: shift_change.py [NUMBER OF SESSIONS] [NUMBER OF FREE INTERPRETERS]
import json, signal, sys
from harness import Desk, wait_until

sessions, free = map(int, sys.argv[1:] or (20, 60))
desk = Desk("desk")


def printed(output):
    return [json.loads(line) for line in open(output)]


def expect_in_time(what, condition):
    print(f"{what} in {wait_until(condition, lambda: what):.1f} s", flush=True)


for n in range(sessions):
    pair = [desk.start_to_file(f"caller c{n} -l asl"), desk.start_to_file(f"interpreter old{n} -l asl")]
    assert [process.wait(60) for process in pair] == [0, 0]
callers = [f"c{n}" for n in range(sessions)]
followers = [desk.start_to_file(f"follow {name}", name) for name in callers]
expect_in_time("followers began", lambda: all(map(printed, callers)))
followers[0].send_signal(signal.SIGSTOP)

eve = desk.start_to_file("interpreter eve -l asl --ask --answer-within 5m", "eve")
expect_in_time("eve posted", lambda: "interpreter eve" in desk.status())
crowd = {f"new{n}": desk.start_to_file(f"interpreter new{n} -l asl", f"new{n}") for n in range(free)}
expect_in_time("the crowd posted", lambda: len(desk.waiting()) == free + 1)


def newcomers():
    return [name for name, process in crowd.items() if process.poll() is not None]


desk.meet("relieve old0")
expect_in_time("eve had her offer", lambda: printed("eve"))
eve.kill()
expect_in_time("a dead newcomer was replaced", newcomers)

requests = [desk.start_to_file(f"relieve old{n}") for n in range(1, sessions)]
expect_in_time("every session was relieved", lambda: len(newcomers()) == sessions)
assert all(request.wait(60) == 0 for request in requests)

records = {}
for name in newcomers():
    [record] = printed(name)
    assert record["interpreters"] == [name] and record["caller"] not in records, record
    records[record["caller"]] = record
    desk.meet(f"end {record['id']}")

followers[0].send_signal(signal.SIGCONT)
for name, follower in zip(callers, followers):
    assert follower.wait(60) == 0
    first, second, ending = printed(name)
    assert second == records[name] and second["replaces"] == first["id"], second
    assert ending == {"type": "session_over", "id": second["id"], "why": "ended"}, ending
