# Starts the built program in a folder, waits for things to happen, and leaves no process behind.
import atexit, os, subprocess, time

_started = []


@atexit.register
def _kill_all():
    for process in _started:
        process.kill()
        process.wait()


def wait_until(condition, explain, seconds=240, interval=0.05):
    """Returns how long it took. If it takes too long, fails with what explain() returns."""
    began = time.monotonic()
    while not condition():
        assert time.monotonic() < began + seconds, explain()
        time.sleep(interval)
    return time.monotonic() - began


class Desk:
    def __init__(self, path):
        os.mkdir(path)
        self.path = path

    def start(self, words, under=(), **options):
        process = subprocess.Popen([*under, os.environ["PROGRAM"], self.path, *words.split()], text=True, **options)
        _started.append(process)
        return process

    def start_to_file(self, words, output=os.devnull):
        with open(output, "w") as file:
            return self.start(words, stdout=file)

    def meet(self, words):
        """Runs a command that has to succeed, and returns what it printed."""
        process = self.start(words, stdout=subprocess.PIPE)
        output = process.communicate()[0]
        assert process.returncode == 0, f"{words} exited with {process.returncode}"
        return output

    def status(self):
        return self.meet("status")

    def waiting(self):
        """Returns the words of each line of the report that says how long someone has waited."""
        return [line.split() for line in self.status().splitlines() if " has waited " in line]
