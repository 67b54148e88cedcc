#!/usr/bin/env python3
"""Stops each kind of long job by each signal. It has to end at once, and leave the files alone."""
import os
import signal
import subprocess
import time

PROGRAM = os.environ["PROGRAM"]
SIGNALS = [signal.SIGINT, signal.SIGTERM, signal.SIGHUP]


def write_dump(name, atom_count):
    # These columns take the slow paths, so each job lasts long enough to be stopped.
    frame = f"ITEM: NUMBER OF ATOMS\n{atom_count}\nITEM: BOX BOUNDS\n" + "0 10\n" * 3
    frame += "ITEM: ATOMS x y z id\n" + "".join(f"1 2 3 {i}\n" for i in range(atom_count))
    with open(name, "w") as file:
        file.writelines([frame] * (10_000_000 // atom_count))
    subprocess.check_call([PROGRAM, "pack", name, "-o", f"{name}.ptq", "--grid", "1"])


def start(command):
    def allow_signals():  # Whatever runs this script may be ignoring them.
        for number in SIGNALS:
            signal.signal(number, signal.SIG_DFL)

    pipes = dict.fromkeys(["stdin", "stdout", "stderr"], subprocess.PIPE)
    return subprocess.Popen([PROGRAM, *command.split()], preexec_fn=allow_signals, **pipes)


def expect_end(process, number):
    assert process.wait(timeout=4) == -number, (process.args, number, process.returncode)
    assert process.stderr.read() == b""


def pause_early(command, whole_size):
    """Returns a job that's paused, so that it can't outrun a signal, and its unfinished file."""
    for _ in range(20):
        with open("out", "w") as file:
            file.write("old")
        names = set(os.listdir())
        process = start(f"{command} -o out")
        while set(os.listdir()) == names and process.poll() is None:
            time.sleep(0.001)
        time.sleep(0.005)
        process.send_signal(signal.SIGSTOP)
        if process.returncode is None:
            os.waitid(os.P_PID, process.pid, os.WSTOPPED | os.WEXITED | os.WNOWAIT)
        for name in set(os.listdir()) - names:
            if os.path.getsize(name) < whole_size / 3:
                return process, open(name)
        process.send_signal(signal.SIGCONT)
        process.communicate()
    raise AssertionError(f"couldn't pause {command}")


write_dump("wide", 20_000)
write_dump("long", 100)
expected_names = {*os.listdir(), "out"}
jobs = [("pack - --grid 1", 1)]  # Each has about the size of its whole output.
for dump in ["wide", "long"]:
    jobs.append((f"pack {dump} --grid 1", os.path.getsize(f"{dump}.ptq")))
    jobs.append((f"unpack {dump}.ptq", os.path.getsize(dump)))

for number in SIGNALS:
    for command, size in jobs:
        job, unfinished = pause_early(command, size)
        with job, unfinished:
            job.send_signal(number)
            job.send_signal(signal.SIGCONT)
            expect_end(job, number)
            assert os.fstat(unfinished.fileno()).st_size < 0.75 * size, f"{command} went on"
        assert set(os.listdir()) == expected_names, (command, set(os.listdir()) - expected_names)
        assert os.path.getsize("out") == 3, (command, number)

    # Nobody is reading this one's output any more.
    for command in ["unpack wide.ptq", "unpack wide.ptq -o /dev/stdout"]:
        with start(command) as job:
            job.stdout.read(1)
            job.send_signal(number)
            expect_end(job, number)
