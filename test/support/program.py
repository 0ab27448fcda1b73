"""Runs the built program, $PROGRAM."""
import dataclasses
import os
import re
import subprocess
import tempfile
import threading


@dataclasses.dataclass
class Result:
    exit_code: int
    output: str
    seconds: float  # The processor's time, which doesn't depend on what else is running.
    peak_bytes: int

    def answer(self):
        """Returns what follows the board, and the lines on who has won or is joined."""
        status = r"Chain: .*\n|Nobody has won yet\.\n(?:\w+ is joined by bridges, .*\n)?"
        return re.split(status, self.output)[1]


def run(position, *options, timeout=60):
    """Takes a position as text or as a list of moves. The program has to answer, and in time."""
    text = position if isinstance(position, str) else " ".join(position)
    command = [os.environ["PROGRAM"], *map(str, options)]
    with tempfile.TemporaryFile("w+") as stdin, tempfile.TemporaryFile("w+") as stderr:
        stdin.write(text)
        stdin.seek(0)
        pipe = subprocess.PIPE
        with subprocess.Popen(command, stdin=stdin, stdout=pipe, stderr=stderr) as program:
            timer = threading.Timer(timeout, program.kill)
            timer.daemon = True
            timer.start()
            output = program.stdout.read().decode()
            # Unlike subprocess's own wait, this says what the run used.
            _, status, usage = os.wait4(program.pid, 0)
            timer.cancel()
        stderr.seek(0)
        errors = stderr.read()

    exit_code = os.waitstatus_to_exitcode(status)
    allowed = [0, 1] if "--puzzle" in options else [0]
    assert exit_code in allowed and errors == "", (text[:1000], options, exit_code, errors)
    return Result(exit_code, output, usage.ru_utime + usage.ru_stime, usage.ru_maxrss * 1024)
