import tasks
import server/scenarios { TestClient }
import ./account { joined, signed_in }
import ./drafts { dress, head_buyer }
import ./main { play }

with scenarios

pub fn summer(draft_ids: DraftIds, places: Places = 2) -> Plan {
  Plan { name: "Summer", places, weeks: 8, draft_ids }
}

// Prepares Summer with a new draft of each name, and returns its id.
pub fn planned(buyer: TestClient, names: List<Name>, places: Places = 2) -> Text {
  ids = names.map(name => buyer.send(Server.drafts.add(dress(name))))
  buyer.send(Server.plans.add(summer(DraftIds.of(ids) else panic("too many drafts"), places)))
}

pub fn seen_plan(buyer: TestClient, id: Text) -> Seen<ShownPlan> {
  Seen.of(buyer.send(Server.plans.get(id)))
}

fn names_in(buyer: TestClient, id: Text) -> List<Text> {
  buyer.send(Server.plans.get(id)).drafts.map(it => Text(it.garment.name))
}

test "a draft in a collection can't be opened alone, or put in a second one" {
  play(() => {
    hale = head_buyer()
    id = planned(hale, ["Dress", "Coat"])
    (first, spare) =
      (hale.send(Server.drafts.list())[0], hale.send(Server.drafts.add(dress("Tee"))))
    expect hale.send(Server.samples.open_vote(Seen.of(first))) fails e
      and e.message == "This draft is in a collection, so its vote opens with the others."
    expect hale.send(Server.plans.add(summer([spare, first.id]))) fails e
      and e.message == "Dress is already in another collection."
    expect hale.send(Server.plans.list()).map(it => it.id) == [id]
    _ = hale.send(Server.samples.open_vote(Seen.of(hale.send(Server.drafts.get(spare)))))
  })
}

test "a draft is free again once it's taken out, or its collection is deleted" {
  play(() => {
    hale = head_buyer()
    id = planned(hale, ["Dress", "Coat"])
    (was, drafts) = (hale.send(Server.plans.get(id)).plan, hale.send(Server.drafts.list()))
    twice = summer([drafts[1].id, drafts[1].id], 5)
    expect hale.send(Server.plans.update(id, Edit.of(was, twice))) == summer([drafts[1].id], 5)
    _ = hale.send(Server.samples.open_vote(Seen.of(drafts[0])))

    hale.send(Server.plans.delete(seen_plan(hale, id)))
    expect hale.send(Server.plans.list()).is_empty()
    _ = hale.send(Server.samples.open_vote(Seen.of(drafts[1])))
  })
}

test "a deleted draft leaves its collection, and older screens can't change or delete that" {
  play(() => {
    (hale, admin) = (head_buyer(), signed_in("admin"))
    id = planned(hale, ["Dress", "Coat"])
    stale = seen_plan(hale, id)
    admin.send(Server.drafts.delete(Seen.of(stale.value.drafts[0])))
    expect hale.send(Server.plans.update(id, Edit.of(stale.value.plan, summer([])))) fails e
      and e.code == "changed_elsewhere"
    expect hale.send(Server.plans.delete(stale)) fails e and e.code == "changed_elsewhere"
    expect names_in(hale, id) == ["Coat"]
  })
}

test "when two buyers race for a draft, just one gets it" {
  play(() => {
    buyers = [head_buyer(), signed_in("admin")]
    coat = buyers[0].send(Server.drafts.add(dress("Coat")))
    replies = simulate(only: [], () => {
      tasks.map_index(2, i => buyers[i].post_call(Server.plans.add(summer([coat]))))
    })

    expect replies.count(reply => reply.status() == 200) == 1
    expect buyers[0].send(Server.plans.list()).map(it => it.plan) == [summer([coat])]
  })
}

test "only head buyers see or prepare a collection" {
  play(() => {
    (hale, ali) = (head_buyer(), joined("Ali"))
    seen = seen_plan(hale, planned(hale, ["Dress", "Coat"]))
    expect ali.send(Server.plans.list()) fails e and e.kind is :forbidden
    expect ali.send(Server.plans.get(seen.value.id)) fails e and e.kind is :forbidden
    expect ali.send(Server.plans.add(summer([]))) fails e and e.kind is :forbidden
    expect ali.send(Server.plans.delete(seen)) fails e and e.kind is :forbidden
  })
}
