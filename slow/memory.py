#!/usr/bin/env python3
# Measures the peak memory of the built program, $PROGRAM, and compares it with what README.md says.
# Run it by hand, since the figures depend on the machine. It needs 3 GB of disk.
import itertools
import json
import os
import subprocess
import sys
import tempfile

PROGRAM = os.path.abspath(os.environ["PROGRAM"])
MB = 1_000_000
overruns = []


def promised(messages, largest=0, links=0, files=0):
    return 20 * MB + 2 * largest + 1_500 * messages + 350 * links + 500 * files


def entry(labels, fields=""):
    return f"From 1@xxx Mon Mar 02 09:01:00 +0000 2020\nX-Gmail-Labels: {labels}\n{fields}\n".encode()


def threads(count, length):
    for number in range(count):
        ids = [f"<{each:051}@mail.gmail.com>" for each in range(number - number % length, number + 1)]
        fields = f"Message-ID: {ids[-1]}\nReferences: {' '.join(ids[:-1])}\n"
        yield entry("Inbox,Work,Unread", fields) + b"Hi\n\n"


def large_messages(megabytes):
    for number, size in enumerate(megabytes):
        yield entry("Inbox,Work,Sent,Unread", f"Message-ID: <{number}@x>\n")
        yield from [(b"x" * 99 + b"\n") * 10_000] * size
        yield b"\n"


def json_lines(count, padding):
    for number in range(count):
        line = {"id": f"{number}", "size": 1, "read": True, "labels": ["Inbox"], "body": "x" * padding}
        yield json.dumps(line).encode() + b"\n"


# Returns 2 GB that are no export.
def junk(start, noise):
    return [start] + [noise * (MB // len(noise))] * 2_000


def measure(name, pieces, limit, options="", refused_line=None, piped=False):
    with tempfile.TemporaryDirectory() as folder:
        with open(f"{folder}/export", "wb") as export:
            export.writelines(pieces)
        source = 'cat export | "$0" -' if piped else '"$0" export'
        command = ["sh", "-c", f"{source} --budget 1TB -o manifest {options}", PROGRAM]
        run = subprocess.Popen(command, cwd=folder, stdout=subprocess.DEVNULL, stderr=subprocess.PIPE)
        errors = run.stderr.read().decode()
        _, status, usage = os.wait4(run.pid, 0)

    assert os.waitstatus_to_exitcode(status) == (1 if refused_line else 0), errors
    assert errors.startswith(f"refolder: line {refused_line}: ") if refused_line else not errors, errors
    peak = usage.ru_maxrss * 1024
    print(f"{name}: {peak // MB} MB of {limit // MB} MB")
    if peak > limit:
        overruns.append(name)


DELIVER = "--keywords 0 --maildir Maildir"
ZIP = b"PK\x03\x04"
NOISE = bytes(range(256))
measure("a zip archive", junk(ZIP, NOISE), 100 * MB, refused_line=1)
measure("a zip archive in a pipe", junk(ZIP, NOISE), 100 * MB, refused_line=1, piped=True)
measure("one with no line end", junk(ZIP, NOISE.replace(b"\n", b"")), 100 * MB, refused_line=1)
measure("a JSON array on one line", junk(b"[", b'{"id":"a"},'), 100 * MB, refused_line=1)
measure("zeros after good lines", itertools.chain(json_lines(9, 0), junk(b"", b"\0")), 100 * MB, refused_line=10)

measure("many lines of JSON", json_lines(1_000_000, 0), promised(1_000_000))
measure("long lines of JSON", json_lines(50_000, 20_000), promised(50_000))
measure("the same in a pipe", json_lines(50_000, 20_000), promised(50_000), piped=True)

for sizes in [100], [60, 100, 1, 100], [70, 130]:
    limit = promised(len(sizes), largest=max(sizes) * MB)
    measure(f"planning messages of {sizes} MB", large_messages(sizes), limit)
    measure("delivering them with copies", large_messages(sizes), limit, DELIVER)

for length in 1, 20, 100:
    links = 100_000 * (length - 1) // 2
    measure(f"threads of {length}", threads(100_000, length), promised(100_000, links=links))
    limit = promised(100_000, links=links, files=200_000)
    measure("delivering them with copies", threads(100_000, length), limit, DELIVER)

sys.exit(f"too much memory: {', '.join(overruns)}" if overruns else 0)
