// `stet build` lists the untranslated refusals that are written in this project, but misses some
// that come from Stet's libraries. So this provokes them.
import calls { Edit, ExportCall, Seen }
import json
import messages
import server/scenarios { TestClient, anonymous }
import ../share/votes { Vote }
import ./helpers {
  address_of, collection_in_preparation, collection_open_for_votes, drafted, dress, explaining,
  invited, opened, setting_photo, signed_in, unsaved_plan, updating, vote, voted_on,
}
import ./main { play }
import ./outcomes { Change, Standing }
import ./plans { ShownPlan }
import ./samples { ShownSample }

const turkish: Str = embed "../site/catalogs/tr.json"

test "whoever is refused whatever call, the reason has a Turkish translation" with scenarios {
  play(() => {
    ((hale, hale_id), (ali, ali_id)) = (invited("Hale", :buyer), invited("Ali"))
    draft = drafted(hale, "Draft")
    ids: List<Text> = ["unknown", draft, opened(hale, "Open"), voted_on(hale, "Closed", [ali], [])]

    plan = hale.send(Server.plans.get(collection_in_preparation(hale, ["Planned"])))
    open = collection_open_for_votes(hale, ["Dress", "Coat"])
    closed = collection_open_for_votes(hale, ["Tee", "Blouse"])
    for id in closed.samples { vote(ali, id, :yes) }
    hale.send(Server.verdicts.close_collection(closed.id))
    collected: List<Text> = ["unknown", plan.id, plan.drafts[0].id, open.id, closed.id]

    var reasons = Set<Text>()
    for caller in [anonymous(), ali, hale, signed_in("admin")] {
      attempt(caller, Server.samples.open_vote(Seen.of(plan.drafts[0])), edit reasons)
      attempt(caller, Server.collections.open_votes(Seen.of(plan)), edit reasons)
      for id in open.samples { try_samples(caller, id, edit reasons) }
      for id in ids + closed.samples {
        stale = Change {
          seen: Standing { sample_id: id, outcome: :not_made, revision: 9 },
          outcome: :in_production,
        }

        attempt(caller, Server.outcomes.record_all(closed.id, [stale]), edit reasons)
      }

      for id in collected { try_collections(caller, id, edit reasons) }
      for id in ids { try_samples(caller, id, edit reasons) }
      for id in ["unknown", ali_id, hale_id] { try_people(caller, id, edit reasons) }
    }

    catalog = messages.read_catalog(turkish)
    expect reasons.size > 0
    expect reasons.into_list().filter(reason => not catalog.has("text: {reason}")) == []
  })
}

// Each Seen and Edit is out of date.
fn try_samples(caller: TestClient, id: Text, edit reasons: Set<Text>) {
  seen = Seen.of(ShownSample { id, garment: dress("Stale"), photo_id: none })
  standing = Seen.of(Standing { sample_id: id, outcome: :not_made, revision: 9 })
  attempt(caller, Server.drafts.get(id), edit reasons)
  attempt(caller, Server.drafts.update(id, Edit.of(dress("Stale"), dress("New"))), edit reasons)
  attempt(caller, Server.drafts.delete(seen), edit reasons)
  attempt(caller, setting_photo(id, "not a picture".bytes), edit reasons)
  attempt(caller, Server.photos.remove(seen), edit reasons)
  attempt(caller, Server.samples.get(id), edit reasons)
  attempt(caller, Server.samples.open_vote(seen), edit reasons)
  attempt(caller, Server.outcomes.record(standing, :in_production), edit reasons)
  attempt(caller, Server.verdicts.close(id), edit reasons)
  attempt(caller, explaining(id, :no, "Stale"), edit reasons)
  attempt(caller, Server.voting.cast(id, :yes), edit reasons)
  turning = Edit.of(Vote { choice: :yes }, Vote { choice: :no, reason: "Good cloth" })
  attempt(caller, Server.voting.explain(id, turning), edit reasons)
  attempt(caller, Server.voting.take_back(id), edit reasons)
  attempt(caller, Server.samples.withdraw(id), edit reasons)
  attempt(caller, Server.tries.links(id), edit reasons)
  attempt(caller, Server.tries.add(id), edit reasons)
}

fn try_collections(caller: TestClient, id: Text, edit reasons: Set<Text>) {
  seen = Seen.of(ShownPlan { id, plan: unsaved_plan([]), drafts: [] })
  attempt(caller, Server.plans.get(id), edit reasons)
  attempt(caller, Server.plans.add(unsaved_plan([id])), edit reasons)
  attempt(caller, updating(id, ticked: [id]), edit reasons)
  attempt(caller, Server.plans.delete(seen), edit reasons)
  attempt(caller, Server.collections.get(id), edit reasons)
  attempt(caller, Server.collections.open_votes(seen), edit reasons)
  attempt(caller, Server.verdicts.close_collection(id), edit reasons)
  attempt(caller, Server.collections.withdraw(id), edit reasons)
}

fn try_people(caller: TestClient, id: Text, edit reasons: Set<Text>) {
  attempt(caller, Server.account.rename(Edit.of("Ali", "Hale")), edit reasons)
  attempt(caller, Server.account.rename(Edit.of("Ali", "Ali (you)")), edit reasons)
  attempt(caller, Server.account.change_password("a-wrong-one", "a-new-password"), edit reasons)
  attempt(caller, Server.reset.set_password(id, "a-new-password"), edit reasons)
  for address in ["no address", address_of("Ali"), address_of("Ece")] {
    attempt(caller, Server.people.invite("Hale", address, :member), edit reasons)
  }

  attempt(caller, Server.people.withdraw(id), edit reasons)
  attempt(caller, Server.people.set_role(id, :member), edit reasons)
  attempt(caller, Server.people.set_disabled(id, true), edit reasons)
  attempt(caller, Server.account.sign_in(address_of("Ali"), "a-wrong-one"), edit reasons)
}

// A message that has a name in it is translated by its template.
fn attempt<T: Owned>(caller: TestClient, call: ExportCall<T>, edit reasons: Set<Text>) {
  _ = caller.send(call) catch refusal {
    body = json.try_decode<calls.RefusalBody>(refusal.reply else "")
    _ = reasons.add(body?.template?.sentence else refusal.message)
  }
}
