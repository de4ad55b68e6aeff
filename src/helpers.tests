// What scenes share. A helper that only one file needs is in that file.
//
// `Server.FILE.NAME(…)` makes the call that the page would. A client's `send` sends it and returns
// the result, or fails as it would on the page. `post_call` returns the whole reply.
import calls { Edit, ExportCall, Seen }
import codec
import format { Flat }
import test_tabs { BrowserTab, css }
import server/scenarios {
  Checkpoint, TestClient, anonymous, as_user, becomes_true, checkpoint, last_as_reply,
}
import ../share/collection { Places, Terms }
import ../share/garment { Garment, Name, Pieces }
import ../share/votes { Choice, Reason, Vote }
import ../share/weights { Outcome, PiecesSold, Sales }
import ./account { UserName }
import ./collections
import ./drafts
import ./outcomes { Change }
import ./people
import ./photos
import ./plans { DraftIds, Plan, ShownPlan }
import ./reset
import ./roles { Role }
import ./samples { Review }
import ./verdicts { ShownVerdict }
import ./voting

// ## People

// Returns a team member who has been invited, and has signed in.
pub fn joined(name: Str) -> TestClient { invited(name).0 }

pub fn head_buyer() -> TestClient { invited("Hale", :buyer).0 }

pub data Team { hale: TestClient, ali: TestClient, can: TestClient, ece: TestClient }

pub fn new_team() -> Team {
  Team { hale: head_buyer(), ali: joined("Ali"), can: joined("Can"), ece: joined("Ece") }
}

// Ali weighs seven, Can and Ece three, and Hale five.
pub fn team_with_a_past() -> Team {
  team = new_team()
  for _ in 0..2 {
    enter(team.hale, voted_on(team.hale, "Earlier", [team.ali], [team.can, team.ece]), sold(150))
  }

  team
}

// Returns someone whom the admin has invited, and their account's id.
pub fn invited(name: Str, role: Role = :member) -> (TestClient, Text) {
  admin = signed_in("admin")
  follow_link(send_invitation(admin, name, role))
  (signed_in(name), id_of(admin, name))
}

// Returns the code in the link that's mailed.
pub fn send_invitation(sender: TestClient, name: Str, role: Role = :member) -> Text {
  since = checkpoint()
  sender.send(Server.people.invite(name, address_of(name), role))
  mailed_code(name, since)
}

// Follows a mailed link, and chooses the password that `signed_in` uses.
pub fn follow_link(code: Text) {
  anonymous().send(Server.reset.set_password(code, "a-password"))
}

pub fn id_of(staff: TestClient, name: Str) -> Text {
  everyone = staff.send(Server.people.list())
  copy (everyone.first_where(it => it.email == address_of(name)) else panic("not listed")).id
}

pub fn address_of(name: Str) -> Text { "{name.lower_ascii()}@example.com" }

// Returns the code at the end of the link that begins the newest mail to them.
pub fn mailed_code(name: Str, since: Checkpoint) -> Text {
  to_them: Text = "MAIL {address_of(name)}"
  expect becomes_true(20s, () => not since.outgoing_calls(to_them).is_empty())
  line = copy last_as_reply(since.outgoing_calls(to_them)).body.lines()[0]
  Text(line.cut('#').1 else panic("the link has no code"))
}

// The settings in `play` add an admin, who is `signed_in("admin")`.
pub fn signed_in(name: Str) -> TestClient {
  signing_in = Server.account.sign_in(address_of(name), "a-password")
  as_user(name).with_login(anonymous().post_call(signing_in))
}

pub fn sign_in_by_form(tab: BrowserTab, name: Str, password: Str) {
  tab.type("Email", address_of(name))
  tab.type("Password", password)
  tab.click("Sign in")
}

pub fn take_name(person: TestClient, name: UserName) {
  was = person.send(Server.account.me()).name
  _ = person.send(Server.account.rename(Edit.of(was, name)))
}

// ## Drafts and their photos

pub fn dress(name: Name, target: Pieces = 100) -> Garment { Garment { name, price: 900, target } }

// Adds a draft, and returns its id.
pub fn drafted(buyer: TestClient, name: Name, target: Pieces = 100) -> Text {
  buyer.send(Server.drafts.add(dress(name, target)))
}

pub fn all_drafted(buyer: TestClient, names: List<Name>) -> List<Text> {
  names.map(name => drafted(buyer, name))
}

// A picture of one pixel.
pub fn png() -> List<u8> {
  encoded = "iVBORw0KGgoAAAANSUhEUgAAAAEAAAABCAYAAAAfFcSJAAAADUlEQVR42mP8z8BQDwAEhQGAhKmMIQAAAABJRU5ErkJggg=="
  codec.from_base64(encoded) else panic("that's base64")
}

pub fn setting_photo(id: Text, bytes: List<u8> = png()) -> ExportCall<()> {
  Server.photos.set(id, calls.Upload {
    client_file_name: "a.png",
    client_content_type: "image/png",
    bytes,
  })
}

// ## Votes on single samples

// Puts a draft to the vote as it now stands, and returns the sample's id.
pub fn open_draft(buyer: TestClient, id: Text) -> Text {
  buyer.send(Server.samples.open_vote(Seen.of(buyer.send(Server.drafts.get(id)))))
}

// Puts a new sample to the vote, and returns its id.
pub fn opened(buyer: TestClient, name: Name, target: Pieces = 100) -> Text {
  open_draft(buyer, drafted(buyer, name, target))
}

pub fn vote(voter: TestClient, id: Text, choice: Choice) {
  voter.send(Server.voting.cast(id, choice))
}

pub fn explaining(id: Text, choice: Choice, reason: Reason) -> ExportCall<Vote> {
  Server.voting.explain(id, Edit.of(Vote { choice }, Vote { choice, reason }))
}

// Holds a whole vote on a sample whose target is 100, and returns its id.
pub fn voted_on(buyer: TestClient, name: Name, yes: [TestClient], no: [TestClient]) -> Text {
  id = opened(buyer, name, 100)
  for voter in yes { vote(voter, id, :yes) }
  for voter in no { vote(voter, id, :no) }
  buyer.send(Server.verdicts.close(id))
  id
}

pub fn review_of(viewer: TestClient, id: Text) -> Review {
  :closed(review) = viewer.send(Server.samples.get(id)).stage else panic("the vote is still open")
  copy review
}

pub fn verdict_on(viewer: TestClient, id: Text) -> ShownVerdict {
  copy review_of(viewer, id).verdict
}

// ## Sales

pub fn sold(count: PiecesSold) -> Outcome { :sold(Sales { made: 200, sold: count }) }

pub fn enter(buyer: TestClient, id: Text, outcome: Outcome) {
  buyer.send(Server.outcomes.record(Seen.of(review_of(buyer, id).standing), outcome))
}

pub fn changing(buyer: TestClient, id: Text, outcome: Outcome) -> Change {
  Change { seen: review_of(buyer, id).standing, outcome }
}

pub fn outcomes_of(viewer: TestClient, ids: [Text]) -> List<Outcome> {
  ids.map(id => review_of(viewer, id).standing.outcome)
}

// How many entries each sample has under "Who entered what".
pub fn entry_counts(viewer: TestClient, ids: [Text]) -> List<Int> {
  ids.map(id => Int(review_of(viewer, id).log.size))
}

// ## Collections
// Each is called Summer unless it's given a name, and is on sale for eight weeks.

// What the form for a new collection would send.
pub fn unsaved_plan(draft_ids: DraftIds, places: Places = 2, name: Name = "Summer") -> Plan {
  Plan { terms: Flat(Terms { name, places, weeks: 8 }), draft_ids }
}

// Saves a plan with a new draft of each name, and returns its id.
pub fn collection_in_preparation(buyer: TestClient, names: List<Name>, places: Places = 2) -> Text {
  ids = DraftIds.of(all_drafted(buyer, names)) else panic("too many drafts")
  buyer.send(Server.plans.add(unsaved_plan(ids, places)))
}

pub fn seen_plan(buyer: TestClient, id: Text) -> Seen<ShownPlan> {
  Seen.of(buyer.send(Server.plans.get(id)))
}

// A save of Summer's form, which showed the two places that it begins with.
pub fn updating(
  id: Text,
  places: Places = 2,
  ticked: List<Text> = [],
  unticked: List<Text> = [],
) -> ExportCall<Terms> {
  was = Terms { name: "Summer", places: 2, weeks: 8 }
  Server.plans.update(id, ticked, unticked, Edit.of(was, Terms { ..was, places }))
}

// An open collection's id, and those of its samples.
pub data Opened { id: Text, samples: List<Text> }

pub fn open_plan(buyer: TestClient, plan_id: Text) -> Opened {
  id = buyer.send(Server.collections.open_votes(seen_plan(buyer, plan_id)))
  own = buyer.send(Server.samples.list_open()).filter(it => it.collection?.id == id)
  Opened { id, samples: own.map(it => it.sample.id) }
}

// It has a new sample of each name, and nobody has voted yet.
pub fn collection_open_for_votes(
  buyer: TestClient,
  names: List<Name>,
  places: Places = 2,
) -> Opened {
  open_plan(buyer, collection_in_preparation(buyer, names, places))
}

// Each sample is its name, who says yes and who says no.
pub fn collection_closed_with_votes(
  buyer: TestClient,
  places: Places,
  ballots: List<(Name, List<TestClient>, List<TestClient>)>,
) -> Opened {
  open = collection_open_for_votes(buyer, ballots.map(it => it.0), places)
  for i, (_, yes, no) in ballots {
    for voter in yes { vote(voter, open.samples[i], :yes) }
    for voter in no { vote(voter, open.samples[i], :no) }
  }

  buyer.send(Server.verdicts.close_collection(open.id))
  open
}

// With `team_with_a_past`, they rank Dress, Tee, Coat, Skirt and Blouse.
// differs.
pub fn closed_collection_of_five(team: Team, places: Places = 2) -> Opened {
  Team { hale, ali, can, ece } = team
  collection_closed_with_votes(hale, places, [
    ("Dress", [ali, can], [ece]),
    ("Coat", [ali], [can, ece]),
    ("Skirt", [can, ece], [ali]),
    ("Tee", [can, ece], []),
    ("Blouse", [], [ali, can, ece]),
  ])
}

// ## Screens

// Reads a table's column from top to bottom. The first is 1.
pub fn column(tab: BrowserTab, number: Int) -> List<Text> {
  tab.texts(css("tbody tr > :nth-child({number})"))
}

// Each row's rank, name, pick, weighted verdict, plain count and plain rank.
pub fn ranking_on(tab: BrowserTab) -> List<Text> {
  tab.texts(css("#ranking tbody tr > :nth-child(-n+6)")).chunks(6).map(row => row.join(" | "))
}

// Fills in a sample's row on a closed collection's screen.
pub fn type_sales(tab: BrowserTab, name: Str, sold_count: Str, made: Str) {
  tab.type("Decision on {name}", "sold")
  tab.type("{name}: pieces made", made)
  tab.type("{name}: pieces sold", sold_count)
}

// The names of the rows that stopped a save.
pub fn marked_rows(tab: BrowserTab) -> List<Text> {
  tab.texts(css("#ranking tr:has([aria-invalid=true]) a"))
}
