#!/usr/bin/env python3
# Plans a large mailbox with the built program, $PROGRAM, and checks the rules on its manifest.
# The number of messages may be given as an argument.
import json
import os
import random
import re
import subprocess
import sys

COUNT = int(sys.argv[1]) if len(sys.argv) > 1 else 100_000
KEYWORDS = 8
FIXED_HOMES = {"Trash": "Trash", "Spam": "Junk", "Drafts": "Drafts"}
CHANCES = {
    "Inbox": 0.1, "Sent": 0.2, "Starred": 0.02, "Important": 0.25, "To do": 0.01,
    "Trash": 0.03, "Spam": 0.01, "Drafts": 0.002,
}


def make_mail():
    rng = random.Random(1)
    mail = []
    for number in range(COUNT):
        # The first tenth is one long chain of replies.
        is_reply = number > 0 and (number < COUNT // 10 or rng.random() < 0.6)
        if not is_reply or rng.random() < 0.1:
            topic = f"Topics/{int(rng.paretovariate(0.5)) % 5000}"
        mail.append({
            "id": f"<{number}@mail.example>",
            "size": int(rng.lognormvariate(9.5, 1.5)),
            "read": rng.random() < 0.8,
            "labels": [topic] + [name for name, odds in CHANCES.items() if rng.random() < odds],
            "in_reply_to": mail[-1]["id"] if is_reply else None,
        })

    lines = mail + rng.sample(mail, COUNT // 20)
    rng.shuffle(lines)
    with open("export", "w") as export:
        export.writelines(json.dumps(line) + "\n" for line in lines)
    return {message["id"]: message for message in mail}


def command(budget, complete):
    options = f"export --budget {budget} --keywords {KEYWORDS} -o manifest".split()
    return [os.environ["PROGRAM"], *options, *(f"--complete={label}" for label in complete)]


def plan_and_check(mail, budget, complete=()):
    report = subprocess.check_output(command(budget, complete), text=True)
    with open("manifest") as manifest:
        filings = [json.loads(line) for line in manifest]

    assert sorted(filing["id"] for filing in filings) == sorted(mail)
    assert len({keyword for filing in filings for keyword in filing["keywords"]}) <= KEYWORDS
    homes = {filing["id"]: filing["home"] for filing in filings}
    total = 0
    for filing in filings:
        message = mail[filing["id"]]
        total += message["size"] * (1 + len(filing["copies"]))
        assert filing["read"] == message["read"]
        if filing["home"] not in ("Trash", "Junk"):
            assert set(complete) & set(message["labels"]) <= {filing["home"], *filing["copies"]}

        fixed = [home for label, home in FIXED_HOMES.items() if label in message["labels"]]
        if fixed:
            assert filing["home"] == fixed[0]
            continue

        assert not {filing["home"], *filing["copies"]} & set(FIXED_HOMES.values())
        if message["in_reply_to"]:
            assert homes[message["in_reply_to"]] in (filing["home"], *FIXED_HOMES.values())

    assert total <= budget
    return report


mail = make_mail()
tight_budget = sum(message["size"] for message in mail.values()) * 21 // 20
tight = plan_and_check(mail, tight_budget)
suggested = int(re.search(r"A budget of (\d+) bytes", tight)[1])
assert set(re.findall(r"\d+%", plan_and_check(mail, suggested))) == {"100%"}

complete = ["Sent", "Important"]
refused = subprocess.run(command(tight_budget, complete), capture_output=True, text=True)
assert (refused.returncode, refused.stdout) == (1, ""), refused
needed = int(re.search(r"(\d+) bytes with those for --complete", refused.stderr)[1])
plan_and_check(mail, needed, complete)
