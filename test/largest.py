#!/usr/bin/env python3
"""Runs two copies of the built server on one database, and takes the largest block through each
route. All of its contacts approve at once, half at each copy, some by JSON and some by the page.
Then the copies race to give blocks prefixes that overlap, by registering and by correcting them."""
import itertools
import json
import os
import re
import subprocess
import tempfile
import threading
import time
import urllib.error
import urllib.parse
import urllib.request
from concurrent.futures import ThreadPoolExecutor

ADMIN = "the admin's token for this script"
PORTS = [int(os.environ["PORT"]), int(os.environ["PORT"]) + 1]
HOLDERS, CONTACTS = 20, 100
PENDING_EACH = int(os.environ.get("PENDING_EACH", 1))  # slow/fullest.sh raises this to its limit.


def call(method, path, body=None, token=ADMIN, copy=0, expect=200, or_else=None):
    headers = {"content-type": "application/json"}
    if token:
        headers["authorization"] = f"Bearer {token}"
    data = None if body is None else json.dumps(body).encode()
    request = urllib.request.Request(f"http://127.0.0.1:{PORTS[copy]}{path}", data, headers, method=method)
    try:
        reply = urllib.request.urlopen(request, timeout=60)
    except urllib.error.HTTPError as refusal:
        reply = refusal
    text = reply.read()
    assert reply.status in (expect, or_else), (method, path, reply.status, text[:300])
    return json.loads(text) if text.startswith(b"{") else None


def press(button, proposal, email, copy=0):
    """Sends the review's form as a browser does, and returns the page."""
    origin = f"http://127.0.0.1:{PORTS[copy]}"
    form = urllib.parse.urlencode({"email": email, "code": codes[proposal, email], "button": button})
    request = urllib.request.Request(f"{origin}/proposals/{proposal}/review", form.encode(), {"origin": origin})
    return urllib.request.urlopen(request, timeout=60).read().decode()


def wait_for(what, is_done):
    deadline = time.time() + 120
    while not is_done():
        assert time.time() < deadline, f"gave up waiting for {what}"
        time.sleep(0.2)


def is_up(copy):
    try:
        call("GET", "/healthz", copy=copy)
    except (OSError, AssertionError):
        return False
    return True


codes = {}  # by proposal and address
mailed = []  # the proposal and address of each code
noticed = set()  # the addresses that were told of an applied change
removals = []  # the addresses that were told that they've been taken off
corrections = []  # the addresses that were told of the largest block's new prefix


def follow(log):
    """Yields each line of a file as it's written."""
    with open(log.name, "rb") as file:
        line = b""
        while True:
            line += file.readline()
            if line.endswith(b"\n"):
                yield line.decode()
                line = b""
            else:
                time.sleep(0.05)


def read_mail(log):
    """With SMTP=log, a server prints each mail, one quoted line at a time."""
    for line in follow(log):
        if "mail: " not in line:
            if "audit: " not in line:
                print(line, end="")
        elif header := re.search(r'not sent, to "(.+)": "Proposal (\d+) ', line):
            email, proposal = header[1], int(header[2])
            if "has applied" in line:
                noticed.add(email)
        elif header := re.search(r'not sent, to "(.+)": "This address is no longer', line):
            removals.append(header[1])
        elif header := re.search(r'not sent, to "(.+)": "The block 2001:db8::/32 is now 2001:db8:ffff::/48"', line):
            corrections.append(header[1])
        elif code := re.search(r'"Your code: (.+)"', line):
            codes[proposal, email] = code[1]
            mailed.append((proposal, email))


def largest_records(number):
    prefix = "2001:db8:ffff:ffff:ffff:ffff:{:x}:{:x}/128"
    label = "a" * 61
    return {
        "routes": [
            {"asn": 4294967295, "prefix": prefix.format(0x1000 + number, 0x1000 + n), "max_length": 128}
            for n in range(200)
        ],
        "name_servers": [f"{number:03}{n:02}.{label}.{label}.{label}.{label}" for n in range(20)],
    }


def main():
    holders = []
    for n in range(HOLDERS):
        account = call("POST", "/accounts", {"name": f"holder {n}", "role": "holder"}, expect=201)["id"]
        holders.append((account, call("POST", f"/accounts/{account}/token", {}, expect=201)["token"]))

    emails = [f"c{n}@example.net" for n in range(CONTACTS)]
    contacts = [{"holder_id": holders[n % HOLDERS][0], "email": email} for n, email in enumerate(emails)]
    block = call("POST", "/blocks", {"prefix": "2001:db8::/32", "contacts": contacts, **largest_records(999)}, expect=201)
    path = f"/blocks/{block['id']}"

    def propose(number):
        token = holders[number % HOLDERS][1]
        return call("POST", f"{path}/proposals", largest_records(number), token, number % 2, 201)["id"]

    first = propose(0)
    wait_for("the codes", lambda: len(codes) == CONTACTS)

    # One copy's cores share a contact's count of five.
    with ThreadPoolExecutor(50) as pool:
        list(pool.map(lambda email: call("POST", f"/proposals/{first}/codes", {"email": email}, None, 0, 204), [emails[1]] * 50))
    wait_for("five codes", lambda: mailed.count((first, emails[1])) >= 5)

    def approve(email, copy=0):
        return call("POST", f"/proposals/{first}/approve", {"email": email, "code": codes[first, email]}, None, copy)

    page = press("show", first, emails[0])
    assert (page.count("<del>"), page.count("<ins>"), page.count("<li>"), page.count("0 of 5")) == (220, 220, 660, HOLDERS)

    with ThreadPoolExecutor(CONTACTS) as pool:
        replies = pool.map(approve, emails[:50], itertools.cycle([0, 1]))
        pages = pool.map(lambda email, copy: press("approve", first, email, copy), emails[50:-1], itertools.cycle([0, 1]))
        assert [reply["status"] for reply in replies] == ["pending"] * 50
        assert all("your approval is in" in page for page in pages)

    others = [propose(number) for number in range(1, HOLDERS * PENDING_EACH)]
    assert len(call("GET", "/proposals")["items"]) == min(1 + len(others), 100)

    # The block is now at its fullest.
    page = press("approve", first, emails[1])
    assert (page.count("5 of 5"), page.count("4 of 5")) == (HOLDERS - 1, 1)
    wait_for("a code for another proposal", lambda: (others[0], emails[2]) in codes)
    assert "The proposal is rejected" in press("reject", others[0], emails[2])

    moved = "moved@example.net"
    call("PUT", f"{path}/contacts/{block['contacts'][0]['id']}", {"email": moved}, expect=204)
    assert approve(emails[-1])["status"] == "pending"
    wait_for("a code at the new address", lambda: (first, moved) in codes)
    with ThreadPoolExecutor(2) as pool:
        assert [reply["status"] for reply in pool.map(approve, [moved] * 2, [0, 1])] == ["applied"] * 2

    now = call("GET", path, copy=1)
    assert now["version"] == 2 and now["routes"] == largest_records(0)["routes"]
    assert call("GET", f"/proposals/{others[-1]}")["status"] == "lapsed"
    wait_for("the notices", lambda: noticed == {moved, *emails[1:]})
    assert mailed.count((first, emails[1])) == 5

    # The block is filled again, for a correction to lapse all of it.
    others = [propose(number) for number in range(1, HOLDERS * PENDING_EACH + 1)]
    assert call("PUT", f"{path}/prefix", {"prefix": "2001:db8:ffff::/48"}) == {**now, "prefix": "2001:db8:ffff::/48", "version": 3}
    assert call("GET", "/proposals")["items"] == [] and call("GET", f"/proposals/{others[-1]}")["status"] == "lapsed"

    call("DELETE", f"{path}/contacts/{block['contacts'][-1]['id']}", expect=204)
    call("POST", f"{path}/contacts", contacts[-1], expect=201)
    assert call("PUT", f"{path}/delegation", {"replaces_version": 3, "contacts": contacts}, copy=1, expect=409)["code"] == "stale_contacts"
    assert call("PUT", f"{path}/delegation", {"replaces_version": 3, "replaces_contact_edits": 2, "contacts": contacts})["version"] == 4
    successors = [{**contact, "email": f"new.{contact['email']}"} for contact in contacts]
    call("PUT", f"{path}/delegation", {"replaces_version": 4, "contacts": successors})
    dropped = [emails[0], emails[-1], moved, *emails]
    wait_for("the notices of removal", lambda: sorted(removals) == sorted(dropped))
    wait_for("the notices of the correction", lambda: sorted(corrections) == sorted(noticed))

    def register(prefix, copy):
        return call("POST", "/blocks", {"prefix": prefix, "contacts": contacts[:2]}, copy=copy, expect=201, or_else=409)

    pairs = [prefix for n in range(50) for prefix in [f"10.{n}.0.0/16", f"10.{n}.1.0/24"]]
    with ThreadPoolExecutor(len(pairs)) as pool:
        outcomes = [reply.get("code", "added") for reply in pool.map(register, pairs, itertools.cycle([0, 1]))]
    assert all(sorted(pair) == ["added", "overlaps"] for pair in zip(outcomes[::2], outcomes[1::2])), outcomes
    small = call("GET", "/blocks")["items"][1:]
    assert len(small) == 50

    def correct(id, prefix, copy):
        return call("PUT", f"/blocks/{id}/prefix", {"prefix": prefix}, copy=copy, or_else=409)

    # Two corrections and a registration go for each of these ranges.
    with ThreadPoolExecutor(75) as pool:
        races = [
            [
                pool.submit(correct, small[2 * n]["id"], f"172.{n}.0.0/16", 0),
                pool.submit(correct, small[2 * n + 1]["id"], f"172.{n}.1.0/24", 1),
                pool.submit(register, f"172.{n}.0.0/20", n % 2),
            ]
            for n in range(25)
        ]
    outcomes = [sorted(rival.result().get("code", "won") for rival in race) for race in races]
    assert outcomes == [["overlaps", "overlaps", "won"]] * 25, outcomes
    assert sum(listed["prefix"].startswith("172.") for listed in call("GET", "/blocks")["items"]) == 25


settings = {"ADMIN_TOKEN": ADMIN, "SMTP": "log", "MAIL_FROM": "desk@example.net", "PUBLIC_URL": os.environ["URL"]}

# A server drops the lines that a pipe's reader is too slow for, and a mail here has about 900.
logs = [tempfile.NamedTemporaryFile() for _ in PORTS]
servers = [
    subprocess.Popen(
        [os.environ["PROGRAM"]],
        env={**os.environ, **settings, "PORT": str(port)},
        stdout=log,
        stderr=subprocess.STDOUT,
    )
    for port, log in zip(PORTS, logs)
]
try:
    for log in logs:
        threading.Thread(target=read_mail, args=[log], daemon=True).start()
    wait_for("the servers", lambda: is_up(0) and is_up(1))
    main()
finally:
    for server in servers:
        server.kill()
        server.wait()
