#!/usr/bin/env python3
# Relieves many sessions at once with real processes, while a crowd of interpreters is free.
# Usage: shift_change.py [NUMBER OF SESSIONS] [NUMBER OF FREE INTERPRETERS]
import json, os, signal, subprocess, sys, time

sessions, free = map(int, sys.argv[1:] or (20, 60))
command = [os.environ["PROGRAM"], "desk"]
processes = []
os.mkdir("desk")


def start(words, output=os.devnull):
    with open(output, "w") as out:
        processes.append(subprocess.Popen([*command, *words.split()], stdout=out))
    return processes[-1]


def meet(words):
    return subprocess.check_output([*command, *words.split()], text=True)


def printed(output):
    return [json.loads(line) for line in open(output)]


def wait_until(what, condition):
    began = time.monotonic()
    while not condition():
        assert time.monotonic() < began + 240, what
        time.sleep(0.05)
    print(f"{what} in {time.monotonic() - began:.1f} s", flush=True)


try:
    for n in range(sessions):
        pair = [start(f"caller c{n} -l asl"), start(f"interpreter old{n} -l asl")]
        assert [process.wait(60) for process in pair] == [0, 0]
    callers = [f"c{n}" for n in range(sessions)]
    followers = [start(f"follow {name}", name) for name in callers]
    wait_until("followers began", lambda: all(map(printed, callers)))
    followers[0].send_signal(signal.SIGSTOP)

    eve = start("interpreter eve -l asl --ask --answer-within 5m", "eve")
    wait_until("eve posted", lambda: "interpreter eve" in meet("status"))
    crowd = {f"new{n}": start(f"interpreter new{n} -l asl", f"new{n}") for n in range(free)}
    wait_until("the crowd posted", lambda: meet("status").count(" has waited ") == free + 1)

    def newcomers():
        return [name for name, process in crowd.items() if process.poll() is not None]

    meet("relieve old0")
    wait_until("eve had her offer", lambda: printed("eve"))
    eve.kill()
    wait_until("a dead newcomer was replaced", newcomers)

    requests = [start(f"relieve old{n}") for n in range(1, sessions)]
    wait_until("every session was relieved", lambda: len(newcomers()) == sessions)
    assert all(request.wait(60) == 0 for request in requests)

    records = {}
    for name in newcomers():
        [record] = printed(name)
        assert record["interpreters"] == [name] and record["caller"] not in records, record
        records[record["caller"]] = record
        meet(f"end {record['id']}")

    followers[0].send_signal(signal.SIGCONT)
    for name, follower in zip(callers, followers):
        assert follower.wait(60) == 0
        first, second, ending = printed(name)
        assert second == records[name] and second["replaces"] == first["id"], second
        assert ending == {"type": "session_over", "id": second["id"], "why": "ended"}, ending
finally:
    for process in processes:
        process.kill()
        process.wait()
