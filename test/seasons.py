#!/usr/bin/env python3
"""Plays many seasons through the built server, and checks every verdict against a plain model.

The number of samples is the first argument. It prints how long the heaviest calls take at the end.
"""
import http.client, json, os, random, re, subprocess, sys, tempfile, time

PORT = int(os.environ["PORT"])
SAMPLES = int(sys.argv[1]) if len(sys.argv) > 1 else 200
TEAM_SIZE = 12
TARGET = 100
PASSWORD = "a-long-enough-password"


class Client:
    def __init__(self):
        self.cookie = ""

    def post(self, path, body, content_type):
        connection = http.client.HTTPConnection("127.0.0.1", PORT, timeout=60)
        connection.request("POST", path, body, {"content-type": content_type, "cookie": self.cookie})
        reply = connection.getresponse()
        text = reply.read()
        assert reply.status < 300, (path, reply.status, text)
        cookies = [value.split(";")[0] for value in reply.headers.get_all("set-cookie") or []]
        self.cookie = "; ".join(cookies) or self.cookie
        return json.loads(text) if text else None

    def call(self, export, **arguments):
        return self.post(f"/_calls/{export}", json.dumps(arguments), "application/json")


def signed_in(email):
    client = Client()
    client.call("account/sign_in", email=email, password=PASSWORD)
    return client


def wait_for(log, pattern, count=1):
    """Returns the pattern's `count`th match in the server's log."""
    for _ in range(600):
        with open(log) as file:
            found = re.findall(pattern, file.read())
        if len(found) >= count:
            return found[count - 1]
        time.sleep(0.1)
    sys.exit(f"The server never logged {pattern}")


def invite_team(buyer, log):
    team = []
    for number in range(1, TEAM_SIZE + 1):
        email = f"person{number}@example.com"
        buyer.call("people/invite", name=f"Person {number}", email=email, role="member")
        code = wait_for(log, r"/reset#([\w-]+)", number)
        Client().call("reset/set_password", code=code, password=PASSWORD)
        team.append(signed_in(email))
    return team


def open_vote(buyer, name):
    garment = dict(name=name, kind="coat", color="navy", price=900, target=TARGET, notes="Wool. " * 40)
    draft = buyer.call("drafts/get", id=buyer.call("drafts/add", garment=garment))
    return buyer.call("samples/open_vote", seen=draft)


def weight(score):
    return max(1, min(10, 5 + score))


def play_sample(buyer, team, scores, number):
    sample = open_vote(buyer, f"Sample {number}")
    votes = {voter: random.choice(["yes", "no"]) for voter in random.sample(team, TEAM_SIZE - 2)}
    for voter, choice in votes.items():
        voter.call("voting/cast", id=sample, choice=choice)
    buyer.call("verdicts/close", id=sample)

    expected = {"yes": 0, "no": 0}
    for voter, choice in votes.items():
        expected[choice] += weight(scores[voter])

    sold = random.choice([None, 0, TARGET - 1, TARGET, 2 * TARGET])
    outcome = "not_made" if sold is None else {"sold": {"made": 2 * TARGET, "sold": sold}}
    seen = {"sample_id": sample, "outcome": "undecided", "revision": 0}
    buyer.call("outcomes/record", seen=seen, outcome=outcome)
    if sold is not None:
        for voter, choice in votes.items():
            scores[voter] += 1 if (choice == "yes") == (sold >= TARGET) else -1
    return sample, expected


def print_time(client, export, **arguments):
    began = time.monotonic()
    client.call(export, **arguments)
    print(f"{export}: {(time.monotonic() - began) * 1000:.0f} ms")


def play(log):
    random.seed(1)
    buyer = signed_in("admin@example.com")
    team = invite_team(buyer, log)
    scores = {person: 0 for person in team}
    verdicts = dict(play_sample(buyer, team, scores, number) for number in range(SAMPLES))

    listed = team[0].call("archive/list")
    assert {row["sample"]["id"]: row["weighted"] for row in listed} == verdicts
    for person in team:
        assert person.call("history/my_weight") == weight(scores[person])

    last = open_vote(buyer, "Last")
    for person in team:
        person.call("voting/cast", id=last, choice="yes")
    for export in ["samples/list_open", "archive/latest", "archive/list", "history/my_weight", "history/my_calls"]:
        print_time(team[0], export)
    print_time(buyer, "verdicts/close", id=last)


with tempfile.TemporaryDirectory() as folder:
    log = f"{folder}/log"
    settings = dict(DATA=f"{folder}/data", SMTP="log", ADMIN_EMAIL="admin@example.com", ADMIN_PASSWORD=PASSWORD)
    with open(log, "w") as output:
        server = subprocess.Popen([os.environ["PROGRAM"]], env=os.environ | settings, stdout=output, stderr=output)
    try:
        wait_for(log, "listening on")
        play(log)
    finally:
        server.terminate()
        server.wait()
