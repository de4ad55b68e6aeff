#!/usr/bin/env python3
"""Takes the largest collection through the built server, and checks that it closes within 5 seconds.

It has 60 samples and 50 voters, after 1,250 verdicts that all have sales. Every name and note is as
long as it may be, and so is every reason in the last collection. Each sample after the first
collection is another try at an earlier one.

The first argument is how many people voted in each earlier verdict. With all 50, casting those votes
takes two minutes, so it's 5 by default.
"""
import concurrent.futures, random, sys, tempfile, time

from built_server import Server, check, invite, signed_in

SAMPLES, VOTERS, EARLIER = 60, 50, 1250
EARLIER_TURNOUT = int(sys.argv[1]) if len(sys.argv) > 1 else 5
GARMENT = dict(name="👗" * 80, kind="dress", color="navy", price=900, target=100, notes="👗" * 1000)


def timed(client, export, **arguments):
    began = time.monotonic()
    result = client.call(export, **arguments)
    seconds = time.monotonic() - began
    slowest[export] = max(seconds, slowest.get(export, 0))
    return result


def prepare(buyer, size):
    draft_ids = [timed(buyer, "tries/add", id=untried.pop()) if untried else buyer.call("drafts/add", garment=GARMENT) for _ in range(size)]
    terms = dict(name="👗" * 80, places=12, weeks=52)
    id = timed(buyer, "plans/add", plan=terms | dict(draft_ids=draft_ids))
    timed(buyer, "plans/update", id=id, ticked=[], unticked=draft_ids, change=dict(was=terms, now=terms))
    timed(buyer, "plans/update", id=id, ticked=draft_ids, unticked=[], change=dict(was=terms, now=terms | dict(weeks=8)))
    return id


def hold_vote(buyer, team, plan_id, reason=None):
    id = timed(buyer, "collections/open_votes", seen=timed(buyer, "plans/get", id=plan_id))
    samples = [row["sample"]["id"] for row in buyer.call("collections/get", id=id)["stage"]["open"]]

    def vote_on_all(voter):
        for sample in samples:
            vote = dict(choice=random.choice(["yes", "no"]), reason="")
            voter.call("voting/cast", id=sample, choice=vote["choice"])
            if reason:
                voter.call("voting/explain", id=sample, change=dict(was=vote, now=vote | dict(reason=reason)))

    with concurrent.futures.ThreadPoolExecutor(8) as pool:
        list(pool.map(vote_on_all, team))
    return id


def close_and_sell(buyer, id, turnout):
    timed(buyer, "verdicts/close_collection", id=id)
    rows = timed(buyer, "collections/get", id=id)["stage"]["closed"]
    check({sum(row["tallies"]["plain"].values()) for row in rows}, {turnout})
    changes = [dict(seen=row["standing"], outcome=dict(sold=dict(made=200, sold=random.choice([50, 150])))) for row in rows]
    timed(buyer, "outcomes/record_all", id=id, changes=changes)
    untried.extend(row["sample"]["id"] for row in rows)


def play(server):
    buyer = signed_in("Admin", "admin@example.com")
    team = [invite(buyer, server, number, f"{number:02}" + "ş" * 98) for number in range(1, VOTERS + 1)]
    for done in range(0, EARLIER, SAMPLES):
        id = hold_vote(buyer, random.sample(team, EARLIER_TURNOUT), prepare(buyer, min(SAMPLES, EARLIER - done)))
        close_and_sell(buyer, id, EARLIER_TURNOUT)

    plan_id = timed(buyer, "collections/withdraw", id=hold_vote(buyer, team, prepare(buyer, SAMPLES)))
    timed(buyer, "plans/list")
    id = hold_vote(buyer, team, plan_id, reason="👗" * 280)
    timed(team[0], "samples/list_open")
    close_and_sell(buyer, id, VOTERS)
    timed(team[0], "collections/list_closed")
    timed(buyer, "archive/unfinished")
    check(list(timed(team[0], "tries/links", id=untried[-1])), ["earlier"])
    timed(buyer, "plans/delete", seen=buyer.call("plans/get", id=prepare(buyer, SAMPLES)))

    for export, seconds in slowest.items():
        print(f"{export}: {seconds * 1000:.0f} ms")
    assert slowest["verdicts/close_collection"] < 5


slowest, untried = {}, []
with tempfile.TemporaryDirectory() as folder:
    server = Server(folder)
    try:
        server.start()
        play(server)
    finally:
        server.kill()
