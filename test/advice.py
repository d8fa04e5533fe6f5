#!/usr/bin/env python3
# Pastes the program's advice into bash, and checks that it acts on exactly the names that it shows.
import os
import random
import re
import string
import subprocess

PROGRAM = os.environ["PROGRAM"]


def papers(*arguments):
    result = subprocess.run([PROGRAM, *arguments], capture_output=True, text=True)
    return result.stdout + result.stderr


def paste(command):
    # These options make bash expand a ! as it does at a prompt.
    script = f'papers() {{ "$PROGRAM" "$@"; }}\nHISTFILE=\nset -o history -o histexpand\n{command}\n'
    result = subprocess.run(["bash"], input=script, capture_output=True, text=True)
    assert (result.returncode, result.stderr) == (0, ""), (command, result.stderr)
    return result.stdout


def start_log(account, issuer):
    with open("log.csv", "w") as log:
        log.write("client,entry,what,account,issuer,period,note\nal,client,Al,,,,\n")
    logged = papers("receive", f"--account={account}", "--", "al", "W-2", issuer, "2026")
    assert logged.startswith("Logged in row 3."), logged


def check(name, other):
    for choice, account in enumerate([name, other]):
        start_log("", other)
        question = papers("event", "--", "al", "new-job", name, "2026-03-01")
        commands = re.search("Run `(papers .* 3)` or `(papers .* 3)`", question).groups()
        assert paste(commands[choice]).startswith(f"Assigned to {account}:\n"), question

        start_log(name, other)
        question = papers("receive", "--", "al", "W-2", other, "2025")
        options = re.search("Add (--account.*) or (--account.*)", question).groups()
        paste(f"papers receive al K-1 Oak 2026 {options[choice]}")
        last_row = papers("history", "al").splitlines()[-1]
        assert re.split("  +", last_row.strip())[3] == account, question

    start_log("", other)
    papers("event", "--", "al", "left-job", other, "2026-03-01")
    offer = papers("assign", "--", "al", name, "3")
    assert f"Still under {other}:" in offer, offer
    command = re.search("run `(papers .*)`", offer).group(1)
    assert paste(command).startswith(f"Renamed to {name}:\n"), offer


papers("init")
draw = random.Random(1)
names = [f"{mark}x{mark}{mark} y{mark}" for mark in string.punctuation + "é"]
names += ["--", "--help", "-f", "-3"]
names += ["".join(draw.choices("$\"!`\\'-x", k=4)) for _ in range(20)]
for name in names:
    check(name, f"{name}z")
