import server/access_test { Customer }
import server/request_search
import server/scenarios { TestClient, anonymous }
import server/two_worlds
import ../share/garment
import ./account
import ./drafts
import ./helpers {
  address_of, changing, collection_closed_with_votes, collection_in_preparation,
  collection_open_for_votes, drafted, dress, enter, explaining, head_buyer, id_of, invited, joined,
  opened, seen_plan, setting_photo, signed_in, sold, unsaved_plan, updating, vote, voted_on,
}
import ./main { play }
import ./outcomes { Change, Standing }
import ./people
import ./photos
import ./tries
import ./verdicts
import ./voting

// This fails if a user can see or change what's another's, or use what's only for staff. It finds
// each export by itself, so whatever the whole team is meant to share is listed here.
test "each route keeps users apart" with scenarios {
  set_time_limit(5m)
  access_test.run(play, set_up_users, [
    :shared("/_calls/account/join"),
    :shared("/_calls/reset/*"),
    :shared("/_calls/samples/list_open"),
    :shared("/_calls/samples/get"),
    :shared("/_calls/archive/*"),
    :shared("/_calls/collections/get"),
    :shared("/_calls/collections/list_closed"),
    :shared("/_calls/tries/links"),
    :shared("/photos/:id"),
    :shared("/_calls/voting/*"),
  ])
}

// The test above lets a `:shared` route send anything. Each of those below plays a scene twice,
// changing only a secret, and fails if any route then sends an outsider something different.
test "only staff can tell what a member's email address is" with scenarios {
  set_time_limit(5m)
  two_worlds.run(play, worlds => {
    (admin, (bo, _)) = (signed_in("admin"), invited("bo"))
    _ = worlds.secretly_either(
      owner: admin,
      outsiders: [bo, anonymous()],
      () => admin.post_call(Server.people.invite("Ann", "ann@example.com", :member)),
      () => admin.post_call(Server.people.invite("Ann", "amy@example.com", :member)),
    )
    try_photo([bo, anonymous()], "no-such-draft")
  })
}

test "only a head buyer can tell that there's a draft" with scenarios {
  set_time_limit(5m)
  two_worlds.run(play, worlds => {
    (hale, ali) = (head_buyer(), joined("Ali"))
    vote(ali, opened(hale, "Skirt"), :yes)
    _ = worlds.secretly(
      owner: hale,
      outsiders: [ali, anonymous()],
      () => hale.post_call(Server.drafts.add(dress("Coat"))),
    )
    try_photo([ali, anonymous()], "no-such-draft")
    try_another_try([ali, anonymous()], "no-such-draft")
  })
}

test "only a head buyer can tell that a collection is being prepared" with scenarios {
  set_time_limit(5m)
  two_worlds.run(play, worlds => {
    (hale, ali) = (head_buyer(), joined("Ali"))
    vote(ali, opened(hale, "Skirt"), :yes)
    coat = drafted(hale, "Coat")
    _ = worlds.secretly(
      owner: hale,
      outsiders: [ali, anonymous()],
      () => hale.post_call(Server.plans.add(unsaved_plan([coat]))),
    )
    try_photo([ali, anonymous()], coat)
    try_another_try([ali, anonymous()], coat)
  })
}

test "only a head buyer can tell that a sample's next try is being prepared" with scenarios {
  set_time_limit(5m)
  two_worlds.run(play, worlds => {
    (hale, ali) = (head_buyer(), joined("Ali"))
    coat = voted_on(hale, "Coat", [ali], [])
    _ = worlds.secretly(
      owner: hale,
      outsiders: [ali, anonymous()],
      () => hale.post_call(Server.tries.add(coat)),
    )
    try_photo([ali, anonymous()], coat)
  })
}

type BallotSecret = which_way | why | who

// Closing the vote is the one call that's meant to tell.
test "nobody can tell who else has voted, which way or why, not even a head buyer" with scenarios {
  set_time_limit(5m)
  secret = each(BallotSecret.which_way, :why, :who)
  two_worlds.run(
    play,
    worlds => {
      (hale, ali, can, nur) = (head_buyer(), joined("Ali"), joined("Can"), joined("Nur"))
      outsiders = [copy can, copy hale, signed_in("admin"), anonymous()]

      // This leaves Ali heavier than Nur, so a sum of the voters' weights would tell them apart.
      enter(hale, voted_on(hale, "Tee", [ali], [nur]), sold(150))

      // This gives the outsiders a row that can be saved.
      closed = collection_closed_with_votes(hale, 1, [("Dress", [can], []), ("Skirt", [can], [])])
      coat = opened(hale, "Coat")
      vote(can, coat, :yes)
      if secret is :why { vote(ali, coat, :yes) }
      _ = worlds.secretly_either(
        owner: ali,
        outsiders: outsiders,
        () => match secret {
          :which_way | :who => ali.post_call(Server.voting.cast(coat, :yes))
          :why => ali.post_call(explaining(coat, :yes, "Good cloth"))
        },
        () => match secret {
          :which_way => ali.post_call(Server.voting.cast(coat, :no))
          :why => ali.post_call(explaining(coat, :yes, ""))
          :who => nur.post_call(Server.voting.cast(coat, :yes))
        },
      )
      try_photo(outsiders, coat)
      for id in [coat, closed.samples[0]] { try_saving_row(outsiders, closed.id, id) }
    },
    except: ["POST /_calls/verdicts/close"],
  )
}

test "nothing but the close gives away a collection's ranking" with scenarios {
  set_time_limit(5m)
  two_worlds.run(
    play,
    worlds => {
      (hale, ali, can) = (head_buyer(), joined("Ali"), joined("Can"))
      open = collection_open_for_votes(hale, ["Dress", "Coat"], places: 1)
      ids = open.samples
      for id in ids + [opened(hale, "Scarf")] { vote(can, id, :yes) }
      _ = worlds.secretly_either(
        owner: ali,
        outsiders: [can, hale],
        () => ali.post_call(Server.voting.cast(ids[0], :yes)),
        () => ali.post_call(Server.voting.cast(ids[0], :no)),
      )
      for outsider in [can, hale] { _ = outsider.post_call(Server.verdicts.close(ids[0])) }
      try_saving_row([can, hale], open.id, ids[0])
      try_photo([can, hale], ids[0])
    },
    except: ["POST /_calls/verdicts/close_collection"],
  )
}

// two_worlds can't make up a file, so the scenes send one.
fn try_photo(outsiders: [TestClient], id: Text) {
  for outsider in outsiders { _ = outsider.post_call(setting_photo(id)) }
}

// Nor can it make up a row, which has to be as the sample stands.
fn try_saving_row(outsiders: [TestClient], collection_id: Text, sample_id: Text) {
  row = Change {
    seen: Standing { sample_id, outcome: :undecided, revision: 0 },
    outcome: :not_made,
  }

  for outsider in outsiders {
    _ = outsider.post_call(Server.outcomes.record_all(collection_id, [row]))
  }
}

// Nor, where no sample has closed, can it find one to try again.
fn try_another_try(outsiders: [TestClient], id: Text) {
  for outsider in outsiders { _ = outsider.post_call(Server.tries.add(id)) }
}

// What a head buyer may use comes after `except`, so any new route under people/ is for admins.
const only_for_admins = """
  /_calls/people/* except /_calls/people/list /_calls/people/invite /_calls/people/withdraw
  /_calls/people/set_disabled /_calls/people/team_size
  """

// This is called for each of two users, on one server. It makes the calls whose arguments the test
// can't find by itself.
fn set_up_users(name: Str) -> Customer {
  (user, signed_out, admin) = (joined(name), joined("old-{name}"), signed_in("admin"))
  expect signed_out.post("/_calls/sign_out", "").status() == 204
  ((clerk, _), (leaver, leaver_id)) =
    (invited("clerk-{name}", :buyer), invited("left-{name}", :buyer))
  _ = user.send(Server.account.rename(calls.Edit.of(name, "{name} K.")))
  change_the_team(admin, name)
  add_samples(clerk, user, garment.Name.of("Coat for {name}") else panic("that's short enough"))
  Customer {
    people: [user],
    staff: [copy admin, copy clerk],  // They may see every user's data.
    staff_only: [
      "/_calls/people/*", "/_calls/drafts/*", "/_calls/samples/open_vote",
      "/_calls/samples/withdraw", "/_calls/verdicts/close", "/_calls/outcomes/*",
      "/_calls/photos/*", "/_calls/plans/*", "/_calls/collections/open_votes",
      "/_calls/collections/withdraw", "/_calls/verdicts/close_collection", "/_calls/tries/add",
    ],
    refused: [(signed_out, "/_calls/account/me"), (clerk, only_for_admins)],
    leavers: [(leaver, admin.new_call(Server.people.set_disabled(leaver_id, true)))],
  }
}

// This uses spare people, since a change of role signs a person out.
fn change_the_team(admin: TestClient, name: Str) {
  for guest in ["gone-{name}", "guest-{name}"] {
    admin.send(Server.people.invite(guest, address_of(guest), :member))
  }

  admin.send(Server.people.withdraw(id_of(admin, "gone-{name}")))
  admin.send(Server.people.set_role(id_of(admin, "guest-{name}"), :buyer))
}

// Leaves a sample at each stage, so that every route has something to work on.
fn add_samples(buyer: TestClient, voter: TestClient, name: garment.Name) {
  enter(buyer, voted_on(buyer, name, [voter], []), sold(150))

  open = opened(buyer, name)
  vote(voter, open, :no)
  voter.send(Server.voting.take_back(open))
  vote(voter, open, :yes)
  _ = voter.send(explaining(open, :yes, "Good cloth"))

  draft = drafted(buyer, name)
  _ = buyer.send(Server.drafts.update(draft, calls.Edit.of(dress(name), dress(name, 120))))
  buyer.send(setting_photo(draft))
  buyer.send(Server.photos.remove(calls.Seen.of(buyer.send(Server.drafts.get(draft)))))
  buyer.send(setting_photo(draft))

  spare = buyer.send(Server.drafts.get(drafted(buyer, name)))
  buyer.send(Server.drafts.delete(calls.Seen.of(spare)))

  plan = buyer.send(Server.plans.get(collection_in_preparation(buyer, [name, name])))
  _ = buyer.send(updating(plan.id, unticked: plan.plan.draft_ids))
  _ = buyer.send(updating(plan.id, places: 1, ticked: plan.plan.draft_ids))
  buyer.send(Server.plans.delete(seen_plan(buyer, collection_in_preparation(buyer, [name]))))
  for id in collection_open_for_votes(buyer, [name, name]).samples { vote(voter, id, :yes) }

  closed = collection_open_for_votes(buyer, [name, name])
  for id in closed.samples { vote(voter, id, :yes) }
  buyer.send(Server.verdicts.close_collection(closed.id))
  _ = buyer.send(Server.outcomes.record_all(closed.id, [
    changing(buyer, closed.samples[0], sold(150)),
  ]))
  _ = buyer.send(Server.tries.add(closed.samples[1]))
}

test "no request breaks a rule" (seed: request_search.Seed) with scenarios {
  set_time_limit(5m)
  request_search.run(play, seed, set_up_users)
}
