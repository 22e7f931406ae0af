#!/usr/bin/env python3
# Tries a held lock, failing writes and slow syncs with real processes, which have to share a clock.
import fcntl, json, os, resource, shutil, signal, subprocess, time
from concurrent.futures import ThreadPoolExecutor
from harness import Desk, wait_until


class TroubledDesk(Desk):
    def start(self, words, **options):
        return super().start(words, **{"stdout": subprocess.PIPE, "stderr": subprocess.PIPE, **options})

    def wait_for(self, text):
        wait_until(lambda: text in self.status(), self.status, seconds=30)

    def post(self, words, until=None, **options):
        process = self.start(words + " -l asl", **options)
        self.wait_for(until or " ".join(words.split()[:2]))
        return process

    def hold(self):
        self.lock = os.open(self.path, os.O_RDONLY)
        fcntl.flock(self.lock, fcntl.LOCK_EX)

    def release(self):
        fcntl.flock(self.lock, fcntl.LOCK_UN)

    def send_in_turn(self, commands):
        started = []
        for words in commands:
            started.append(self.start(words))
            time.sleep(1)
        return started


def limit_files(process, size):
    resource.prlimit(process.pid, resource.RLIMIT_FSIZE, (size, resource.RLIM_INFINITY))


def printed(process):
    return [json.loads(line) for line in process.communicate(timeout=30)[0].splitlines()]


def posts_keep_their_order(desk):
    desk.hold()
    callers = [f"caller c{number} -l asl" for number in range(1, 7)]
    c1, c2, c3, *_, bob = desk.send_in_turn([*callers, "interpreter bob -l asl"])
    c2.send_signal(signal.SIGSTOP)
    c3.kill()
    desk.release()
    assert printed(c1) == printed(bob) != []
    waiting = desk.waiting()
    assert [words[1] for words in waiting] == ["c4", "c5", "c6"], waiting
    assert int(waiting[0][-1].rstrip("s")) >= 3, waiting


def answer_after(desk, seconds):
    desk.post("caller ann --answer-within 3s")
    bob = desk.start("interpreter bob -l asl --ask --answer-within 3s")
    assert json.loads(bob.stdout.readline())["type"] == "offer"
    desk.hold()
    time.sleep(seconds)
    confirm = desk.start("confirm bob 1")
    time.sleep(6 - seconds)
    desk.release()
    return confirm.wait(30)


def an_answer_in_time_counts(desk):
    assert answer_after(desk, 1) == 0


def a_late_answer_is_refused(desk):
    assert answer_after(desk, 4.5) == 4


def a_size_limit_costs_no_place(desk):
    ann = desk.post("caller ann --ask")
    bob = desk.post("interpreter bob --ask")
    cy = desk.post("caller cy --ask")
    for process in ann, cy:
        limit_files(process, 0)
    bob.kill()
    time.sleep(3)
    limit_files(ann, resource.RLIM_INFINITY)
    desk.post("interpreter dan")
    assert desk.start("confirm ann 2").wait(30) == 0
    output, errors = ann.communicate(timeout=30)
    assert json.loads(output.splitlines()[-1])["interpreters"] == ["dan"], output
    assert ann.returncode == 0 and len(errors.splitlines()) == 1, errors


def output_waits_for_room(desk):
    with open(f"{desk.path}.out", "w+") as file:
        ann = desk.post("caller ann --ask", stdout=file, stderr=file)
        limit_files(ann, 0)
        bob = desk.post("interpreter bob")
        time.sleep(2)
        assert desk.start("confirm ann 1").wait(30) == 0
        time.sleep(2)
        limit_files(ann, resource.RLIM_INFINITY)
        assert ann.wait(30) == 0
        file.seek(0)
        assert [json.loads(line) for line in file] == printed(bob)


def slow_sync(number):
    # With -D the program is still this script's child, so it can be killed.
    return f"strace -D -f -o /dev/null -e inject=fsync:delay_enter=5000000:when={number}".split()


def read_line(process):
    message = json.loads(process.stdout.readline())
    return f"{message['type']} {message['id']}"


def a_slow_post_keeps_its_offer(desk, slowly):
    bob = desk.post("interpreter bob --answer-within 3s")
    ann = desk.post("caller ann --answer-within 3s", under=slowly, until="ann")
    cy = desk.start("caller cy -l asl --answer-within 3s")
    [record] = printed(bob)
    assert (record["id"], record["caller"]) == (1, "ann"), record
    assert printed(ann) == [record] and cy.poll() is None


def confirm_and_relieve(desk, *leavers):
    assert desk.start("confirm ann 1").wait(30) == 0
    desk.wait_for("session 1")  # The interpreters' own confirmations may come just after hers.
    for name in leavers:
        assert desk.start(f"relieve {name}").wait(30) == 0


def a_slow_follower_keeps_its_offers(desk, slowly):
    desk.post("caller ann --minutes 90 --ask --answer-within 3s")
    for person in "bob", "dan", "eve --answer-within 3s", "fay --answer-within 3s":
        desk.post(f"interpreter {person}")
    confirm_and_relieve(desk, "bob", "dan")
    ann = desk.start("follow ann", under=slowly)
    for id in 2, 3:
        assert [read_line(ann), read_line(ann)] == [f"session {id - 1}", f"offer {id}"]
        time.sleep(1)
        assert desk.start(f"confirm ann {id}").wait(30) == 0, desk.path
    assert read_line(ann) == "session 3"


def a_follower_frozen_in_a_sync_holds_no_offer(desk, slowly):
    desk.post("caller ann --ask --answer-within 3s")
    for person in "bob", "eve --answer-within 3s":
        desk.post(f"interpreter {person}")
    confirm_and_relieve(desk, "bob")
    ann = desk.start("follow ann", under=slowly)
    time.sleep(2)
    ann.send_signal(signal.SIGSTOP)
    desk.wait_for("ann didn't answer offer 2")


tests = [
    posts_keep_their_order,
    an_answer_in_time_counts,
    a_late_answer_is_refused,
    a_size_limit_costs_no_place,
    output_waits_for_room,
]

# The simulated disk stops a whole process during a slow sync, which a real one doesn't.
slow_runs = [(a_slow_post_keeps_its_offer, number) for number in range(1, 6)]
slow_runs += [(a_slow_follower_keeps_its_offers, number) for number in range(1, 5)]
slow_runs += [(a_follower_frozen_in_a_sync_holds_no_offer, 3)]
if not shutil.which("strace") or subprocess.call("strace -o /dev/null true".split()):
    print("strace can't run here, so slow syncs aren't tried")
    slow_runs = []

with ThreadPoolExecutor(len(tests) + len(slow_runs)) as pool:
    runs = [pool.submit(test, TroubledDesk(test.__name__)) for test in tests]
    runs += [pool.submit(test, TroubledDesk(f"{test.__name__}{n}"), slow_sync(n)) for test, n in slow_runs]
for run in runs:
    run.result()
