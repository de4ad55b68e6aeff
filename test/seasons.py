#!/usr/bin/env python3
"""Plays many seasons through the built server, and checks what it sends against a plain model.

Several votes are open at once, each with a target of its own. People change, explain and take back
their votes and take each other's old names, the buyer withdraws samples and corrects sales, and the
server is killed now and then. Some samples are in collections, which are ranked, and some are
another try at a closed one.

The number of verdicts is the first argument, and a seed is the second. It prints how long the
heaviest calls take at the end.
"""
import collections, dataclasses, itertools, random, sys, tempfile, time

from built_server import Server, check, invite, signed_in

VERDICTS = int(sys.argv[1]) if len(sys.argv) > 1 else 200
SEED = int(sys.argv[2]) if len(sys.argv) > 2 else 1
TEAM_SIZE = 12
NAMES = [f"Person {number}" for number in range(1, TEAM_SIZE + 4)]  # Few are spare, so they change hands.
MOST_OPEN = 4
MOST_PIECES = 1_000_000
TARGETS = [1, 2, 40, 100, 750, MOST_PIECES]


# The model, which is written from SPEC.md and NOTES.md


@dataclasses.dataclass(eq=False)
class Sample:
    id: str
    target: int
    will_sell: bool  # This only steers the votes and the first sales.
    collection: "Collection" = None
    earlier: "Sample" = None  # what this is another try at
    votes: dict = dataclasses.field(default_factory=dict)  # by voter
    weights: dict = dataclasses.field(default_factory=dict)  # by voter, as they were at the close
    names: dict = dataclasses.field(default_factory=dict)  # by person, as they were at the close
    signatures: list = dataclasses.field(default_factory=list)  # the buyer's name at each outcome
    outcomes: list = dataclasses.field(default_factory=list)  # oldest first
    place: int = 0  # in the order of everyone's history

    def outcome(self):
        return self.outcomes[-1] if self.outcomes else "undecided"

    def ran_out(self):
        """Whether every piece made has sold, and that's fewer than the target."""
        sales = self.outcome()["sold"] if isinstance(self.outcome(), dict) else None
        return sales is not None and sales["sold"] == sales["made"] and sales["made"] < self.target

    def judgment(self, person):
        if person not in self.votes or not isinstance(self.outcome(), dict) or self.ran_out():
            return "unjudged"
        right_choice = "yes" if self.outcome()["sold"]["sold"] >= self.target else "no"
        return "right" if self.votes[person]["choice"] == right_choice else "wrong"

    def tallies(self):
        weighted, plain = dict(yes=0, no=0), dict(yes=0, no=0)
        for person, vote in self.votes.items():
            weighted[vote["choice"]] += self.weights[person]
            plain[vote["choice"]] += 1
        return weighted, plain

    def poll(self, person):
        my_vote = dict(my_vote=self.votes[person]) if person in self.votes else {}
        return dict(turnout=len(self.votes), **my_vote)


@dataclasses.dataclass(eq=False)
class Collection:
    id: str
    places: int
    samples: list = dataclasses.field(default_factory=list)

    def ranking(self):
        """Hands out the places one rank at a time, and gives each sample with its placing."""
        margins = {sample: tuple(tally["yes"] - tally["no"] for tally in sample.tallies()) for sample in self.samples}
        plain_order = sorted((plain for _, plain in margins.values()), reverse=True)
        rows = []
        for (weighted, plain), level in itertools.groupby(sorted(self.samples, key=margins.get, reverse=True), margins.get):
            level, rank, room = list(level), len(rows) + 1, self.places - len(rows)
            pick = "not_picked" if weighted <= 0 or room <= 0 else "picked" if len(level) <= room else "tied"
            rows += [(sample, dict(rank=rank, plain_rank=plain_order.index(plain) + 1, pick=pick)) for sample in level]
        return rows


def name_for(target):
    """A draft is renamed whenever its target changes, so that a link with an old name would show."""
    return f"Coat {target}"


def link(id, target, is_draft=False):
    return dict(id=id, name=name_for(target), is_draft=is_draft)


def signed(field, name, person):
    """The fields that give the name that someone had, and today's if it differs."""
    return {field: name} | ({f"{field}_now": person.name} if person.name != name else {})


def part(record, prefix):
    return {field: value for field, value in record.items() if field.startswith(prefix)}


class Shop:
    """Takes each step in both the server and the model. `reached` counts the cases that came up."""

    def __init__(self, server):
        self.server, self.open, self.closed = server, [], []
        self.ranked = []  # the closed collections
        self.drafted_tries = {}  # by draft id, the earlier sample and the draft's target
        self.reached, self.places = collections.Counter(), itertools.count()
        self.buyer = signed_in("Admin", "admin@example.com")
        self.team = [invite(self.buyer, server, number, f"Person {number}") for number in range(1, TEAM_SIZE + 1)] + [self.buyer]

    def weight(self, person):
        judgments = [sample.judgment(person) for sample in self.closed]
        return max(1, min(10, 5 + judgments.count("right") - judgments.count("wrong")))

    def next_tries(self, earlier):
        drafts = [link(id, target, is_draft=True) for id, (sample, target) in self.drafted_tries.items() if sample is earlier]
        return drafts + [link(sample.id, sample.target) for sample in self.open + self.closed if sample.earlier is earlier]

    def leave_the_drafts(self, draft_id):
        """Returns the sample that it was another try at, if any."""
        return self.drafted_tries.pop(draft_id, (None, None))[0]

    def return_to_the_drafts(self, sample, draft_id, person):
        if sample.earlier:
            self.drafted_tries[draft_id] = (sample.earlier, sample.target)
            self.check_links(sample.earlier, person)
            self.reached["try withdrawn from a collection" if sample.collection else "try withdrawn"] += 1

    def move_to_the_end(self, sample):
        sample.place = next(self.places)
        time.sleep(0.002)  # The server orders its lists by the millisecond.

    # Steps

    def rename(self, person):
        name = random.choice([name for name in NAMES if all(name != other.name for other in self.team)])
        person.call("account/rename", change=dict(was=person.name, now=name))
        person.name = name
        self.reached["closer renamed" if person is self.buyer else "voter renamed"] += bool(self.closed)

    def add_draft(self, target=1, taken=()):
        if self.drafted_tries and random.random() < 0.5:
            if free := [id for id in self.drafted_tries if id not in taken]:
                return self.set_target(random.choice(free), target)
        garment = dict(name=name_for(target), kind="coat", color="navy", price=900, target=target, notes="Wool. " * 40)
        return self.buyer.call("drafts/add", garment=garment)

    def set_target(self, draft_id, target):
        was = self.buyer.call("drafts/get", id=draft_id)["garment"]
        self.buyer.call("drafts/update", id=draft_id, change=dict(was=was, now=was | dict(name=name_for(target), target=target)))
        if draft_id in self.drafted_tries:
            self.drafted_tries[draft_id] = (self.drafted_tries[draft_id][0], target)
        return draft_id

    def try_again(self, person):
        sample = random.choice(self.closed[-10:] + self.open[:1])
        if sample in self.open:
            return self.buyer.is_refused("Close the vote", "tries/add", id=sample.id)
        if not (found := self.next_tries(sample)):
            self.drafted_tries[self.buyer.call("tries/add", id=sample.id)] = (sample, sample.target)
            self.reached["try tried again"] += sample.earlier is not None
        else:
            self.buyer.is_refused("already been tried again", "tries/add", id=sample.id)
            self.reached["second try refused"] += 1
            if found[0]["is_draft"]:
                self.buyer.call("drafts/delete", seen=self.buyer.call("drafts/get", id=found[0]["id"]))
                self.leave_the_drafts(found[0]["id"])
                self.reached["try deleted"] += 1
        self.check_verdict(sample, person)

    def add_sample(self):
        self.open_vote(self.add_draft())

    def add_collection(self):
        targets, places = random.choices(TARGETS, k=random.randint(2, 6)), random.choice([1, 1, 2, 3])
        drafts = {}
        for target in targets:
            drafts[self.add_draft(target=target, taken=drafts)] = target
        plan_id = self.buyer.call("plans/add", plan=dict(name="Summer", places=places, weeks=8, draft_ids=list(drafts)))
        self.open_collection(plan_id, places, [drafts[id] for id in sorted(drafts)])  # Older ids sort first.

    def open_collection(self, plan_id, places, targets):
        seen = self.buyer.call("plans/get", id=plan_id)
        if len(targets) < 2:
            self.buyer.is_refused("at least two", "collections/open_votes", seen=seen)
            self.buyer.call("plans/delete", seen=seen)
            return self.open_vote(seen["drafts"][0]["id"])
        collection = Collection(self.buyer.call("collections/open_votes", seen=seen), places)
        rows = self.buyer.call("collections/get", id=collection.id)["stage"]["open"]
        check(len(rows), len(targets))
        collection.samples = [
            Sample(row["sample"]["id"], target, random.random() < 0.5, collection, self.leave_the_drafts(draft["id"]))
            for row, target, draft in zip(rows, targets, seen["drafts"])
        ]
        self.open += collection.samples

    def withdraw_collection(self, collection, person):
        self.open = [sample for sample in self.open if sample not in collection.samples]
        plan_id = self.buyer.call("collections/withdraw", id=collection.id)
        for sample, draft in zip(collection.samples, self.buyer.call("plans/get", id=plan_id)["drafts"]):
            self.return_to_the_drafts(sample, draft["id"], person)
        self.open_collection(plan_id, collection.places, [sample.target for sample in collection.samples])
        person.is_refused("has been withdrawn", "voting/cast", id=collection.samples[0].id, choice="yes")
        self.reached["collection withdrawn"] += 1

    def open_vote(self, draft_id):
        target = random.choice(TARGETS)
        self.set_target(draft_id, target)
        id = self.buyer.call("samples/open_vote", seen=self.buyer.call("drafts/get", id=draft_id))
        self.open.append(Sample(id, target, will_sell=random.random() < 0.5, earlier=self.leave_the_drafts(draft_id)))

    def withdraw(self, sample, person):
        if collection := sample.collection:
            if len(collection.samples) == 1:
                self.buyer.is_refused("last sample", "samples/withdraw", id=sample.id)
            if len(collection.samples) == 1 or random.random() < 0.4:
                return self.withdraw_collection(collection, person)
            collection.samples.remove(sample)
            self.reached["withdrawn from a collection"] += 1
        self.open.remove(sample)
        draft_id = self.buyer.call("samples/withdraw", id=sample.id)
        self.return_to_the_drafts(sample, draft_id, person)
        self.open_vote(draft_id)
        person.is_refused("has been withdrawn", "voting/cast", id=sample.id, choice="yes")
        self.reached["votes withdrawn"] += len(sample.votes)

    def cast(self, sample, person):
        # The first of the team has a poor eye and the second a good one, so weights reach both ends.
        skill = {self.team[0]: 0.2, self.team[1]: 0.8}.get(person, 0.5)
        choice = "yes" if sample.will_sell == (random.random() < skill) else "no"
        person.call("voting/cast", id=sample.id, choice=choice)
        was = sample.votes.get(person)
        if was is None or was["choice"] != choice:
            sample.votes[person] = dict(choice=choice, reason="")
        if was and was["reason"]:
            self.reached["reason kept" if was["choice"] == choice else "reason dropped"] += 1

    def explain(self, sample, person):
        was = sample.votes.get(person, dict(choice="yes", reason=""))
        change = dict(was=was, now=was | dict(reason=f"Kumaşı {random.randrange(1000)}"))
        if person not in sample.votes:
            return person.is_refused("Vote yes or no first", "voting/explain", id=sample.id, change=change)
        person.call("voting/explain", id=sample.id, change=change)
        sample.votes[person] = change["now"]

    def take_back(self, sample, person):
        person.call("voting/take_back", id=sample.id)
        self.reached["vote taken back"] += sample.votes.pop(person, None) is not None

    def close(self, sample, person):
        if sample.collection:
            self.buyer.is_refused("closes with the others", "verdicts/close", id=sample.id)
            return self.close_collection(sample.collection, person)
        if not sample.votes:
            self.reached["close with no votes"] += 1
            return self.buyer.is_refused("Nobody has voted", "verdicts/close", id=sample.id)
        self.buyer.call("verdicts/close", id=sample.id)
        self.reach_verdict(sample, person)

    def close_collection(self, collection, person):
        if not all(sample.votes for sample in collection.samples):
            self.reached["collection with a sample unvoted"] += 1
            return self.buyer.is_refused("nobody has voted on", "verdicts/close_collection", id=collection.id)
        if random.random() < 0.5:
            favorite = max(collection.samples, key=lambda sample: sum(1 if vote["choice"] == "yes" else -1 for vote in sample.votes.values()))
            self.vote_alike(favorite, collection.samples[-1])
        self.buyer.call("verdicts/close_collection", id=collection.id)
        for sample in collection.samples:
            self.reach_verdict(sample, person)
        self.ranked.append(collection)
        self.check_ranking(collection, person)
        self.reached.update(placing["pick"] for _, placing in collection.ranking())

    def vote_alike(self, first, second):
        """Samples would otherwise seldom share a rank."""
        choices = {voter: vote["choice"] for voter, vote in first.votes.items()}
        for voter in self.team:
            self.take_back(second, voter)
        for voter, choice in choices.items():
            voter.call("voting/cast", id=second.id, choice=choice)
            second.votes[voter] = dict(choice=choice, reason="")

    def reach_verdict(self, sample, person):
        self.move_to_the_end(sample)
        sample.weights = {voter: self.weight(voter) for voter in sample.votes}
        sample.names = {colleague: colleague.name for colleague in self.team}
        self.open.remove(sample)
        self.closed.append(sample)
        person.is_refused("already closed", "voting/cast", id=sample.id, choice="no")
        self.check_verdict(sample, person)
        self.reached.update(f"weight {weight}" for weight in sample.weights.values())
        self.reached["close beside another's votes"] += any(other.votes for other in self.open)

    def draw_change(self, sample, is_correction):
        is_seller = random.random() < 0.5 if is_correction else sample.will_sell
        sold = random.choice([sample.target, MOST_PIECES] if is_seller else [0, sample.target - 1])
        sales = dict(sold=dict(made=random.choice([max(sold, 1), min(sold + 1, MOST_PIECES), MOST_PIECES]), sold=sold))
        seen = dict(sample_id=sample.id, outcome=sample.outcome(), revision=len(sample.outcomes))
        return dict(seen=seen, outcome=random.choice([sales] * 7 + ["not_made", "in_production", "undecided"]))

    def enter_outcome(self, person):
        """Mostly fills in a missing outcome, and otherwise corrects any."""
        waiting = [sample for sample in self.closed if sample.outcome() in ("undecided", "in_production")]
        is_correction = not waiting or random.random() < 0.3
        sample = random.choice(self.closed if is_correction else waiting)
        if sample.collection and random.random() < 0.5:
            others = [other for other in sample.collection.samples if other is sample or random.random() < 0.6]
            self.save_rows(sample.collection, {other: self.draw_change(other, is_correction) for other in others}, person)
        else:
            change = self.draw_change(sample, is_correction)
            self.buyer.call("outcomes/record", **change)
            self.note_outcome(sample, change["outcome"], person)
        check(person.call("history/my_weight"), self.weight(person))

    def save_rows(self, collection, changes, person):
        if random.random() < 0.2:
            random.choice(list(changes.values()))["seen"]["revision"] -= 1
            self.buyer.is_refused("has changed", "outcomes/record_all", id=collection.id, changes=list(changes.values()))
            self.reached["stale row"] += len(changes) > 1
        else:
            self.buyer.call("outcomes/record_all", id=collection.id, changes=list(changes.values()))
            for sample, change in changes.items():
                self.note_outcome(sample, change["outcome"], person)
            self.reached["rows saved together"] += len(changes) > 1
        self.check_ranking(collection, person)

    def note_outcome(self, sample, outcome, person):
        was = sample.judgment(person)
        if outcome != sample.outcome():
            # A corrected figure counts as if it had been entered in the first place.
            if not (isinstance(outcome, dict) and isinstance(sample.outcome(), dict)):
                self.move_to_the_end(sample)
            sample.outcomes.append(outcome)
            sample.signatures.append(self.buyer.name)
        self.reached["sold out below target"] += sample.ran_out()
        self.reached[f"{was} became {sample.judgment(person)}"] += 1
        self.check_verdict(sample, person)

    def take_a_step(self):
        person = random.choice(self.team)
        if not self.open or (len(self.open) < MOST_OPEN and random.random() < 0.2):
            self.add_collection() if random.random() < 0.25 else self.add_sample()
        elif self.closed and random.random() < 0.08:
            self.enter_outcome(person)
        elif random.random() < 0.03:
            self.rename(person)
        elif self.closed and random.random() < 0.04:
            self.try_again(person)
        else:
            steps = {self.cast: 70, self.explain: 18, self.take_back: 6, self.close: 5, self.withdraw: 1}
            [step] = random.choices(list(steps), list(steps.values()))
            step(random.choice(self.open), person)
        self.check_open_list(person)

    # Checks

    def check_open_list(self, person):
        sent = [(row["sample"]["id"], row["sample"]["garment"]["target"], row["poll"], row.get("collection", {}).get("id")) for row in person.call("samples/list_open")]
        check(sent, [(sample.id, sample.target, sample.poll(person), sample.collection and sample.collection.id) for sample in self.open])

    def check_verdict(self, sample, person):
        review = person.call("samples/get", id=sample.id)["stage"]["closed"]
        verdict = review["verdict"]
        votes = [
            vote | signed("name", sample.names[voter], voter) | dict(is_mine=voter is person, weight=sample.weights[voter])
            for voter, vote in sample.votes.items()
        ]
        check(verdict["votes"], sorted(votes, key=lambda vote: (-vote["weight"], vote["name"])))
        check((verdict["weighted"], verdict["plain"]), sample.tallies())
        check(part(verdict, "closed_by"), signed("closed_by", sample.names[self.buyer], self.buyer))
        check([part(entry, "entered_by") for entry in review["log"]], [signed("entered_by", name, self.buyer) for name in sample.signatures[::-1]])
        check(review["standing"]["outcome"], sample.outcome())
        check([entry["outcome"] for entry in review["log"]], sample.outcomes[::-1])
        self.check_links(sample, person)

    def check_links(self, sample, person):
        for viewer in [person, self.buyer]:
            links = [("earlier", link(sample.earlier.id, sample.earlier.target))] if sample.earlier else []
            links += [("next", found) for found in self.next_tries(sample) if viewer is self.buyer or not found["is_draft"]]
            check(list(viewer.call("tries/links", id=sample.id).items()), links)

    def check_ranking(self, collection, person):
        rows = person.call("collections/get", id=collection.id)["stage"]["closed"]
        sent = [(row["sample"]["id"], row["placing"], (row["tallies"]["weighted"], row["tallies"]["plain"]), row["standing"]["outcome"]) for row in rows]
        check(sent, [(sample.id, placing, sample.tallies(), sample.outcome()) for sample, placing in collection.ranking()])

    def check_archive(self, person):
        def listed(export):
            return [(row["sample"]["id"], row["weighted"], row["plain"], row["outcome"]) for row in person.call(export)]

        rows = [(sample.id, *sample.tallies(), sample.outcome()) for sample in self.closed]
        check(listed("archive/list"), rows[::-1])
        check([row["id"] for row in person.call("collections/list_closed")], [collection.id for collection in self.ranked[::-1]])
        check(listed("archive/latest"), rows[::-1][:4])
        check(listed("archive/unfinished"), [row for row in rows if row[-1] in ("undecided", "in_production")])

    def check_history(self, person):
        sent = [(call["sample"]["id"], call["choice"], call["counted_as"], call["judgment"]) for call in person.call("history/my_calls")]
        voted_on = sorted((sample for sample in self.closed if person in sample.votes), key=lambda sample: sample.place)
        calls = [(sample.id, sample.votes[person]["choice"], sample.weights[person], sample.judgment(person)) for sample in voted_on]
        check(sent, calls)
        check(person.call("history/my_weight"), self.weight(person))

    def check_everything(self):
        for person in self.team:
            self.check_open_list(person)
            self.check_history(person)
        self.check_archive(random.choice(self.team))
        for sample in self.closed:
            self.check_verdict(sample, random.choice(self.team))
        for sample in self.open:
            self.check_links(sample, random.choice(self.team))
        for id, (earlier, _) in self.drafted_tries.items():
            check(self.buyer.call("tries/links", id=id), dict(earlier=link(earlier.id, earlier.target)))
        for collection in self.ranked:
            self.check_ranking(collection, random.choice(self.team))


# If a change to the steps lost one of these, the checks would pass without trying it.
CASES = [
    "reason kept", "reason dropped", "vote taken back", "votes withdrawn", "close with no votes",
    "close beside another's votes", "right became wrong", "wrong became right", "right became unjudged",
    "voter renamed", "closer renamed", "sold out below target",
    "collection withdrawn", "withdrawn from a collection", "collection with a sample unvoted",
    "picked", "tied", "not_picked", "rows saved together", "stale row",
    "try tried again", "second try refused", "try deleted", "try withdrawn", "try withdrawn from a collection",
    *(f"weight {weight}" for weight in range(1, 11)),
]


def print_time(client, export, **arguments):
    began = time.monotonic()
    client.call(export, **arguments)
    print(f"{export}: {(time.monotonic() - began) * 1000:.0f} ms")


def play(server):
    random.seed(SEED)
    shop = Shop(server)
    for season in range(1, 5):
        while len(shop.closed) < VERDICTS * season // 4:
            shop.take_a_step()
        shop.check_everything()
        server.kill()
        server.start()
        shop.check_everything()
    missed = [case for case in CASES if not shop.reached[case]]
    assert not missed, f"These never came up: {missed}"

    shop.add_sample()
    last = shop.open[-1]
    for person in shop.team:
        shop.cast(last, person)
    for export in ["samples/list_open", "archive/latest", "archive/list", "history/my_weight", "history/my_calls"]:
        print_time(shop.team[0], export)
    print_time(shop.buyer, "verdicts/close", id=last.id)


with tempfile.TemporaryDirectory() as folder:
    server = Server(folder)
    try:
        server.start()
        play(server)
    finally:
        server.kill()
