#!/usr/bin/env python3
# Runs a crowd of real waiters at once, while some are killed or canceled, and checks every record.
# Usage: crowd.py [NUMBER OF CALLERS]. There are as many interpreters.
import json, random, signal, sys, time
from harness import Desk, wait_until

size = int(sys.argv[1]) if len(sys.argv) > 1 else 100
desk = Desk("desk")
rng = random.Random(1)
people, processes = {}, {}


def arrive(name):
    person = people[name]
    words = [person["role"], name, "--answer-within", "5m"]
    words += ["-l", ",".join(person["languages"]), "-x", ",".join(person["excludes"])]
    if person["role"] == "caller":
        words += ["--minutes", str(person["minutes"])]
    processes[name] = desk.start_to_file(" ".join(words), name)


def running():
    return [name for name, process in processes.items() if process.poll() is None]


def is_settled():
    status = desk.status()
    busy = "isn't confirmed" in status or "next turn" in status
    return not busy and status.count(" has waited ") == len(running())


def settle():
    wait_until(is_settled, desk.status, interval=0.2)


def clash(one, other):
    return one in people[other]["excludes"] or other in people[one]["excludes"]


def suits(caller, interpreter):
    covered = set(people[caller]["languages"]) <= set(people[interpreter]["languages"])
    return people[interpreter]["role"] == "interpreter" and covered and not clash(caller, interpreter)


callers = [f"c{n}" for n in range(size)]
interpreters = [f"i{n}" for n in range(size)]
for name in callers + interpreters:
    is_caller = name in callers
    people[name] = {
        "role": "caller" if is_caller else "interpreter",
        "languages": rng.sample(["asl", "bsl", "spanish"], 1 if is_caller else 2),
        "excludes": rng.sample(interpreters, 5) + rng.sample(callers, 5),
        "minutes": rng.choice([30, 30, 90]),
    }

began = time.monotonic()
for name in callers:
    arrive(name)
settle()
print(f"{size} callers queued in {time.monotonic() - began:.1f} s")

stopped = set()
for at, name in enumerate(interpreters):
    arrive(name)
    if at % 5 == 4:
        victim = rng.choice(rng.choice([callers, interpreters[at - 4 : at + 1]]))
        processes[victim].send_signal(rng.choice([signal.SIGKILL, signal.SIGTERM]))
        stopped.add(victim)
settle()
print(f"all settled in {time.monotonic() - began:.1f} s")

left = running()
assert sorted(left) == sorted(words[1] for words in desk.waiting())
finished = [name for name in people if name not in left]
assert all(processes[name].returncode == 0 for name in finished if name not in stopped)
printed = {name: open(name).read() for name in finished}
assert all(printed[name] for name in finished if processes[name].returncode == 0)

seen = set()
for text in set(printed.values()) - {""}:
    record = json.loads(text)
    caller, team = record["caller"], record["interpreters"]
    assert len(team) == (2 if people[caller]["minutes"] > 60 else 1), text
    assert all(suits(caller, member) for member in team), text
    assert len(team) == 1 or not clash(*team), text
    for party in [caller, *team]:
        assert party not in seen, f"{party} is in two sessions"
        seen.add(party)
        assert printed[party] == text or party in stopped and desk.meet(f"record {party}") == text
assert len(seen) > size, "most of the crowd should have been matched"

for caller in set(left) & set(callers):
    able = [name for name in left if suits(caller, name)]
    pairs = [(one, other) for one in able for other in able if one < other and not clash(one, other)]
    assert not (pairs if people[caller]["minutes"] > 60 else able), f"{caller} could be served"
