#!/usr/bin/env python3
# Measures the peak memory of the built program, $PROGRAM, and compares it with what README.md says.
# Run it by hand, since the figures depend on the machine. It needs 3 GB of disk.
import json
import os
import subprocess
import sys
import tempfile

PROGRAM = os.path.abspath(os.environ["PROGRAM"])
MB = 1_000_000
overruns = []


def promised(messages, largest=0):
    return 20 * MB + 2 * largest + 1_000 * messages


def entry(labels, fields=""):
    return f"From 1@xxx Mon Mar 02 09:01:00 +0000 2020\nX-Gmail-Labels: {labels}\n{fields}\n".encode()


def threads(count, length):
    for number in range(count):
        ids = [f"<{each:051}@mail.gmail.com>" for each in range(number - number % length, number + 1)]
        fields = f"Message-ID: {ids[-1]}\nReferences: {' '.join(ids[:-1])}\n"
        yield entry("Inbox,Unread", fields) + b"Hi\n\n"


def large_message(number):
    yield entry("Inbox,Work,Unread", f"Message-ID: <{number}@x>\n")
    yield from [(b"x" * 99 + b"\n") * 10_000] * 100
    yield b"\n"


def json_lines(count, padding):
    for number in range(count):
        line = {"id": f"{number}", "size": 1, "read": True, "labels": ["Inbox"], "body": "x" * padding}
        yield json.dumps(line).encode() + b"\n"


def archive(noise):
    yield b"PK\x03\x04"
    yield from [noise] * (2_000 * MB // len(noise))


def measure(name, pieces, limit, options="", refused_line=None):
    with tempfile.TemporaryDirectory() as folder:
        with open(f"{folder}/export", "wb") as export:
            export.writelines(pieces)
        command = [PROGRAM, "export", "--budget", "1TB", "-o", "manifest", *options.split()]
        run = subprocess.Popen(command, cwd=folder, stdout=subprocess.DEVNULL, stderr=subprocess.PIPE)
        errors = run.stderr.read().decode()
        _, status, usage = os.wait4(run.pid, 0)

    assert os.waitstatus_to_exitcode(status) == (1 if refused_line else 0), errors
    assert errors.startswith(f"refolder: line {refused_line}: ") if refused_line else not errors, errors
    peak = usage.ru_maxrss * 1024
    print(f"{name}: {peak // MB} MB of {limit // MB} MB")
    if peak > limit:
        overruns.append(name)


DELIVER = "--keywords 0 --maildir Maildir"
measure("a zip archive", archive(bytes(range(256)) * 4_000), 100 * MB, refused_line=1)
measure("long lines of JSON", json_lines(50_000, 20_000), promised(50_000))
measure("a large message with a copy", large_message(1), promised(1, largest=100 * MB), DELIVER)
measure("threads of 20", threads(100_000, 20), promised(100_000))
measure("threads of 100", threads(100_000, 100), promised(100_000))
sys.exit(f"too much memory: {', '.join(overruns)}" if overruns else 0)
