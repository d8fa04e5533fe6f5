#!/usr/bin/env python3
# Runs the built program on five years of a large firm's log, with several staff logging at once.
import os
import subprocess

PROGRAM = os.environ["PROGRAM"]
CLIENTS = int(os.environ.get("CLIENTS", 2000))


def papers(*arguments):
    return subprocess.run([PROGRAM, *arguments], check=True, capture_output=True, text=True).stdout


papers("init")
with open("log.csv", "a") as log:
    for number in range(CLIENTS):
        client = f"c{number}"
        log.write(f"{client},client,Client {number},,,,\n")
        for year in range(2022, 2027):
            log.write(f"{client},arrival,W-2,,Employer {number},{year},\n")
            log.write(f"{client},arrival,1098,Home,Chase,{year},\n")
            log.write(f"{client},arrival,property-tax,Home,County,{year},\n")
            for month in range(1, 13):
                # Every other client still owes June.
                if (year, month, number % 2) != (2026, 6, 1):
                    log.write(f"{client},arrival,bank-statement,,Bank,{year}-{month:02},\n")

waiting = CLIENTS // 2
assert f"Waiting ({waiting}):" in papers("requests", "2026")
assert len(os.listdir("requests/2026")) == waiting
with open("requests/2026/c1.request.txt") as letter:
    assert "from Bank, covering:\n      June 1 to June 30, 2026\n\n" in letter.read()

staff = [
    subprocess.Popen([PROGRAM, "receive", client, "bank-statement", "Bank", "2026-06"], stdout=subprocess.DEVNULL)
    for client in ["c1", "c3", "c5", "c7"]
]
assert [run.wait() for run in staff] == [0, 0, 0, 0]
assert f"Waiting ({waiting - 4}):" in papers("requests", "2026")
assert len(os.listdir("requests/2026")) == waiting - 4

assert "ready to start" in papers("checklist", "c1", "2026")
last_row = papers("history", "c1").splitlines()[-1].split()[0]
papers("undo", "c1", last_row)
assert f"Waiting ({waiting - 3}):" in papers("status", "2026")

# A new job that's added by hand puts each client's W-2 in doubt, and holds every letter.
with open("log.csv", "a") as log:
    for number in range(CLIENTS):
        log.write(f"c{number},event,new-job,Globex,,2026-09-01,\n")
assert f"To check ({CLIENTS}):" in papers("requests", "2026")
assert os.listdir("requests/2026") == []

# Every mortgage changes hands, so next year's letters ask the new lender and not the old.
with open("log.csv", "a") as log:
    for number in range(1, CLIENTS):
        log.write(f"c{number},switch,1098,Home,Rocket,2026-05-10,Chase\n")
assert "switch on 2026-05-10" in papers("switch", "c0", "1098", "Home", "Chase", "Rocket", "2026-05-10")
assert f"Waiting ({CLIENTS}):" in papers("requests", "2027")
for name in os.listdir("requests/2027"):
    with open(f"requests/2027/{name}") as letter:
        text = letter.read()
    assert "from Rocket" in text and "from Chase" not in text

# Several staff rename at once, and each takes all of one client's statements and nobody else's.
staff = [
    subprocess.Popen([PROGRAM, "rename", client, "bank", "Joint checking"], stdout=subprocess.DEVNULL)
    for client in ["c0", "c2", "c4", "c6"]
]
assert [run.wait() for run in staff] == [0, 0, 0, 0]
with open("log.csv") as log:
    assert log.read().count(",bank-statement,Joint checking,Bank,") == 4 * 60
papers("requests", "2027")
for client, heading in [("c0", "Joint checking"), ("c1", "Bank")]:
    with open(f"requests/2027/{client}.request.txt") as letter:
        assert f"\n{heading}\n  - Bank statements from Bank" in letter.read()

# One row with a stray comma is found among all the others, and stops nothing once it's undone.
before = papers("status", "2027")
with open("log.csv", "a") as log:
    log.write("c1,arrival,W-2,,Acme, Inc,2025,\n")
papers("undo", "c1", papers("history", "c1").splitlines()[-1].split()[0])
assert papers("status", "2027") == before
