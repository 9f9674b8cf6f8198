#!/usr/bin/env python3
"""Reruns the built program, $PROGRAM, against a relay that drops connections at every stage,
checks what the customers received, and then settles and posts the rest. Takes the number of
customers as an optional argument."""
import collections
import email
import email.policy
import os
import random
import re
import socketserver
import subprocess
import sys
import threading
from decimal import Decimal

CUSTOMERS = int(sys.argv[1]) if len(sys.argv) > 1 else 300
rng = random.Random(1)
inboxes = collections.defaultdict(list)
unacknowledged = set()
mishaps = collections.Counter()


def goes_wrong(stage):
    is_wrong = rng.random() < 0.03
    mishaps[stage] += is_wrong
    return is_wrong


class Relay(socketserver.StreamRequestHandler):
    timeout = 60

    def say(self, reply):
        self.wfile.write(reply.encode() + b"\r\n")

    def handle(self):
        if goes_wrong("greeting"):
            return
        self.say("220 relay")
        for line in self.rfile:
            verb = line[:4].decode()
            if verb == "QUIT":
                return self.say("221 bye")
            if goes_wrong(verb):
                return
            if verb == "RCPT":
                to = re.search("<(.*)>", line.decode())[1]
                self.say("550 5.1.1 no such user" if to.startswith("gone") else "250 ok")
            elif verb == "DATA":
                self.say("354 go ahead")
                if not self.receive(to):
                    return
            else:
                self.say("250 ok")

    def receive(self, to):
        """Reads a message, and returns whether to keep the connection."""
        lines = []
        while (line := self.rfile.readline()) != b".\r\n":
            assert line, "the program hung up during a body"
            lines.append(line.removeprefix(b"."))
        if goes_wrong("deferred"):
            self.say("451 try later")
            return True
        if goes_wrong("lost"):
            unacknowledged.add(to)
            return False

        message = email.message_from_bytes(b"".join(lines), policy=email.policy.default)
        inboxes[to].append(message.get_content())
        if goes_wrong("delivered, and reply lost"):
            unacknowledged.add(to)
            return False
        self.say("250 queued")
        return True


def write_inputs():
    """Returns each customer's address and check numbers."""
    customers, accounts, returns = [], [], []
    for n in range(CUSTOMERS):
        address = {0: "", 1: f"gone{n}@example.com"}.get(n % 25, f"member{n}@example.com")
        numbers = [str(n * 10 + i) for i in range(rng.randint(1, 4))]
        customers.append((address, numbers))
        for number in numbers:
            accounts.append(f"9{number},C{n},Zoë No. {n},{address}")
            returns.append(f"9{number},{number},1250.75,A,{rng.randrange(4000) / 100:.2f}")

    rng.shuffle(returns)
    with open("customers.csv", "w", encoding="utf-8") as file:
        file.write("\n".join(["account,customer,name,email"] + accounts) + "\n")
    with open("returns.csv", "w", encoding="utf-8") as file:
        file.write("\n".join(["account,check,amount,reason,fee"] + returns) + "\n")
    return customers


def send_until_done(port):
    """Returns the last run's report."""
    for _ in range(CUSTOMERS):
        run = subprocess.run(
            [os.environ["PROGRAM"], "send", "--day", "2027-01-07", "--returns", "returns.csv",
             "--customers", "customers.csv", "--union", "Elm Credit Union", "--records", "records",
             "--from", "office@union.example", "--relay", f"127.0.0.1:{port}", "--no-tls"],
            capture_output=True, encoding="utf-8")
        assert run.returncode in (0, 1) and not run.stderr, run
        if run.returncode == 0:
            return run.stdout
    sys.exit("the notices never all went")


def follow_up(*args, exit_code=0):
    run = subprocess.run(
        [os.environ["PROGRAM"], *args, "--records", "records"], capture_output=True, encoding="utf-8")
    assert run.returncode == exit_code and not run.stderr, run
    return run.stdout


customers = write_inputs()
os.mkdir("records")
with socketserver.TCPServer(("127.0.0.1", 0), Relay) as server:
    threading.Thread(target=server.serve_forever, daemon=True).start()
    report = send_until_done(server.server_address[1])
    server.shutdown()

assert len(mishaps) == 8 and all(mishaps.values()), mishaps
assert report.endswith("Nothing left to send.\n"), report
in_doubt, without_address = report.split("Customers without an address:")
assert set(re.findall(r"To (\S+) at", in_doubt)) == unacknowledged

listed = re.findall(r"check (\d+),", without_address)
assert sorted(listed) == sorted(
    number for address, numbers in customers if not address.startswith("member") for number in numbers)

for address, numbers in customers:
    notices = inboxes[address]
    if address in unacknowledged:
        assert len(notices) <= 1, address
    else:
        assert len(notices) == address.startswith("member"), address
    for notice in notices:
        assert notice.startswith("Dear Zoë"), notice
        assert sorted(re.findall(r"Check (\d+) for", notice)) == sorted(numbers), notice
        fees = map(Decimal, re.findall(r"Fee: \$(\S+)", notice))
        assert f"Total fees: ${sum(fees)}" in notice, notice

still_open = follow_up("open", exit_code=1)
doubts = re.findall(r"Customer (\w+), .*: fate unknown.*\n +To (\S+) at", still_open)
assert {address for _, address in doubts} == unacknowledged

# Findings that are made by mistake, and taken back, leave everything as it stood.
for customer, finding in [("C0", "handled")] + [(customer, "arrived") for customer, _ in doubts]:
    for option in "--as", "--undo":
        follow_up("settle", "--day", "2027-01-07", "--customer", customer, option, finding, "--by", "Jo")
assert follow_up("open", exit_code=1) == still_open

# The office looks up each notice in doubt in the relay's log, and posts what's left.
for customer, address in doubts:
    finding = "arrived" if inboxes[address] else "lost"
    follow_up("settle", "--day", "2027-01-07", "--customer", customer, "--as", finding, "--by", "Jo")

post = ["post", "--day", "2027-01-07", "--union", "Elm Credit Union"]
letters = follow_up(*post)
assert sorted(sorted(re.findall(r"Check (\d+) for", letter)) for letter in letters.split("\n\f\n")) == sorted(
    sorted(numbers) for address, numbers in customers if not inboxes[address])
assert follow_up(*post, "--reprint") == letters
assert follow_up("open") == "Nothing is open.\n"
