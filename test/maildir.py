#!/usr/bin/env python3
# Delivers a large mbox with the built program, $PROGRAM, and compares the Maildir with the mbox and
# the manifest. The number of messages may be given as an argument.
import base64
import collections
import hashlib
import json
import os
import random
import re
import resource
import stat
import subprocess
import sys
import time

COUNT = int(sys.argv[1]) if len(sys.argv) > 1 else 5_000
TOPICS = ["Trips/Lisbon", "Café & Bar", "台北", "git", "cur", "../up", '"Tax, old"', "INBOX/x"]
CHANCES = {
    "Inbox": 0.1, "Sent": 0.2, "Starred": 0.05, "Important": 0.25, "To do": 0.05, "Unread": 0.2,
    "Trash": 0.03, "Spam": 0.01, "Drafts": 0.01, "Category Updates": 0.3,
}


# Returns each message's digest, date and read state by its id.
def make_mbox():
    rng = random.Random(1)
    mail = {}
    with open("mbox", "wb") as mbox:
        for number in range(COUNT):
            labels = [rng.choice(TOPICS)] + [name for name in CHANCES if rng.random() < CHANCES[name]]
            header = f"X-Gmail-Labels: {','.join(labels)}\r\nMessage-ID: <{number}@x>\r\n"
            if rng.random() < 0.5:
                header += f"In-Reply-To: <{number - 1}@x>\r\n"
            noise = rng.randbytes(int(rng.lognormvariate(8, 1.5)))
            zeros = bytes({1: 200_000, 2: 3_500_000}.get(number, 0))
            message = header.encode() + b"\r\nFrom me\r\n>From you\r\n" + noise + b"\r\n" + zeros + b"\n"
            date = 1_000_000_000 + number * 100
            mail[f"<{number}@x>"] = (hashlib.sha256(message).digest(), date, "Unread" not in labels)

            quoted = re.sub(rb"(?m)^(>*From )", rb">\1", message)
            for repeat in range(2 if rng.random() < 0.05 else 1):
                stamp = time.strftime("%a %b %d %H:%M:%S +0000 %Y", time.gmtime(date + repeat))
                mbox.write(f"From {number}@xxx {stamp}\r\n".encode() + quoted + b"\r\n")
    return mail


def from_utf7(name):
    def unshift(match):
        return base64.b64decode(match[1] + "==", "+,").decode("utf-16-be") or "&"

    assert name.isascii()
    return re.sub(r"&([^-]*)-", unshift, name)


def read_maildir():
    for folder, _, names in os.walk("Maildir"):
        for path in [folder] + [f"{folder}/{name}" for name in names]:
            assert stat.S_IMODE(os.stat(path).st_mode) & 0o077 == 0, path

    subfolders = [name for name in os.listdir("Maildir") if name.startswith(".")]
    with open("Maildir/subscriptions") as lines:
        assert sorted("." + line.rstrip("\n") for line in lines) == sorted(subfolders)

    files = collections.Counter()
    for subfolder in ["", *subfolders]:
        top = f"Maildir/{subfolder}"
        folder = from_utf7(subfolder[1:]).replace(".", "/") or "INBOX"
        assert os.listdir(f"{top}/new") == os.listdir(f"{top}/tmp") == []
        with open(f"{top}/dovecot-keywords") as lines:
            keywords = {chr(97 + int(at)): name for at, name in map(str.split, lines)}
        for name in os.listdir(f"{top}/cur"):
            with open(f"{top}/cur/{name}", "rb") as file:
                digest, facts = hashlib.sha256(file.read()).digest(), os.fstat(file.fileno())
            assert facts.st_nlink == 1
            flags = tuple(keywords.get(letter, letter) for letter in name.split(":2,")[1])
            files[folder, digest, facts.st_mtime, flags] += 1
    return files


def planned_files(mail):
    with open("manifest") as manifest:
        filings = [json.loads(line) for line in manifest]
    assert [filing["id"] for filing in filings] == list(mail)

    files = collections.Counter()
    for filing in filings:
        digest, date, is_read = mail[filing["id"]]
        flags = "D" * (filing["home"] == "Drafts") + "F" * filing["flagged"] + "S" * is_read
        for folder in [filing["home"], *filing["copies"]]:
            files[folder, digest, date, (*flags, *filing["keywords"])] += 1
    return files


def run(arguments, **options):
    command = [os.environ["PROGRAM"], "--budget", "1TB", "--keywords", "2", *arguments.split()]
    return subprocess.run(command, capture_output=True, text=True, umask=0, **options)


def expect_refusal(arguments, words, **options):
    before = sorted(os.listdir())
    result = run(arguments, **options)
    assert (result.returncode, result.stdout) == (2, "") and words in result.stderr, result
    assert sorted(os.listdir()) == before


mail = make_mbox()
os.mkfifo("pipe")
os.mkdir("empty")
os.symlink("nowhere", "dangling")
expect_refusal("pipe --maildir Maildir", "regular file")
with open("mbox") as mbox:
    expect_refusal("- --maildir Maildir", "regular file", stdin=mbox)
expect_refusal("mbox --maildir empty", "exists")
expect_refusal("mbox --maildir dangling", "exists")
expect_refusal("mbox --maildir missing/Maildir -o manifest", "can't be written")
expect_refusal("mbox --maildir Maildir -o /dev/full", "device")
expect_refusal(
    "mbox --maildir Maildir", "can't be written",
    preexec_fn=lambda: resource.setrlimit(resource.RLIMIT_FSIZE, (100_000, 100_000)),
)

result = run("mbox --maildir Maildir/ -o manifest")
assert (result.returncode, result.stderr) == (0, ""), result
files = read_maildir()
assert files == planned_files(mail)
folders = {folder for folder, *_ in files}
assert f"\nMaildir   {files.total():,} files in {len(folders)} folders\n\n" in result.stdout

with open("small", "w") as small:
    small.write("From x\nX-Gmail-Labels: Inbox\n\nHi\n\n")
assert run("small --maildir Small -o /dev/null").returncode == 0
[name] = os.listdir("Small/cur")
assert abs(os.stat(f"Small/cur/{name}").st_mtime - time.time()) < 3600
