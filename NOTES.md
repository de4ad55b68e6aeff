# Notes

## Open questions about the spec
None.

## Rules that must always hold
Who may do what:
- A **visitor** sees nothing but the sign-in form. Nobody joins without an invitation, or by one whose
  sender has been disabled or demoted since sending it.
- A **team member** votes, and sees the open samples, every verdict and their own history.
- A **head buyer** can also prepare samples and collections, open, withdraw and close votes, enter
  what was made and sold, and invite or disable team members. She's trusted to do those alone, and
  may vote too. Only head buyers see drafts, and collections that haven't opened.
- An **admin** can do all that a head buyer can, and also gives out roles, and can demote or disable
  another admin.
- Nobody is given a name that someone else has, even someone who's only invited or has left. Case,
  spacing, punctuation, symbols, invisible characters and the dot on an i don't make a name different.
  A new name has at least one letter, and only letters of any alphabet, accents on them, digits,
  spaces, full stops, hyphens and apostrophes. An older name that breaks these rules can be saved or
  invited again as it is, but can't be taken back once it's changed.

Voting:
- The target is a number of pieces, and is set before anyone votes. Once a vote is open, nothing
  about its sample changes.
- I have one vote on each sample. Only I can cast, change or take it back, and only while it's open.
- Until the close, nobody else is shown my vote, my reason or whether I've voted, not even a head
  buyer or an admin. Everyone sees the turnout. After the close, everyone sees each vote with its
  voter's name, reason and weight.
- A verdict counts every vote once, at the weight that its voter had at the close, even if they've
  been disabled. It has at least one vote, says who closed it and when, and leaves no ballots behind.
- A verdict never changes and is never removed. No later change of name or sales alters its figures,
  or the names that it kept.

Weights:
- My weight is five, plus my right calls, minus my wrong ones. It's kept between one and ten once,
  after the whole sum. My history lists each of my closed votes once, and adds up to that weight.
- My yes was right if the sample sold at least its target. My no was right if it sold fewer, and
  any piece was left unsold.
- A sample that wasn't made, that has no sales entered or that I didn't vote on changes nothing.
  Nor does a run that sold out below its target.
- Sales are only entered after the close, and never exceed what was made. A mistake can be
  corrected, but every earlier entry stays on record.

Collections:
- A draft is in one collection at most. A collection's votes open together, on just what the buyer
  saw. From then on its name, places and period are fixed, and no sample joins it.
- Its votes close together, with one weight for each person, and nothing gives away its ranking
  before then. Its ranks and picks follow from its verdicts and places alone, and never change.
- No more samples are picked than there are places, and none is picked while one that ranks above
  it isn't. A pick, like a verdict, is only advice, and changes no outcome or weight.

Trying again:
- Only a head buyer tries a sample again, and only a closed one. That changes no verdict, ranking,
  outcome or weight.
- No sample has more than one next try, and no link between tries leads to something that's gone.
  The two stay linked until the new one's draft is deleted.

Keeping people's work:
- A photo, decision or vote that I chose is saved, or shown as unsaved, unless I replace or discard
  it. My latest choice stands, however quickly it follows the others. README.md's limits say what a
  reload or signing out drops.
- My save never undoes a colleague's change to something that I didn't touch. A box that I've put
  back counts as untouched, and a row that comes to read just as it's saved is no longer unsaved.

## Other rules that a user would notice
People:
- An invitation belongs to whoever last sent it, and People shows who that is while it's waiting.
  Disabling or demoting them ends it for good, as if it were withdrawn: no link to that address
  works, not even one for a forgotten password, and its name and address are free. One with no
  recorded sender ends when any head buyer or admin who has joined is disabled or demoted.
- An admin who's added by ADMIN_EMAIL is called "Admin", or "Admin 2" and so on if that's taken.
- Each entry under "Who entered what" keeps the name that it was signed with. Wherever a kept name
  differs at all from today's, both are shown, as in "Can (now Ali)".
- The page's language is the browser's, or the one chosen in the account menu. Mail is in both
  languages, and prices are in Turkish lira.

Samples and votes:
- A sample has one photo, which the page shrinks to 1,600 pixels. Without one, it gets a sketch.
- A chosen photo shows on its draft at once, as on its way or as failed. A failed one holds up no
  other, and trying it again sends no other. Until it's saved or removed, its tab can't open the
  draft's vote or its collection's, and names the draft. If another buyer deletes or opens the draft
  meanwhile, the Desk shows the photo.
- A vote's button is dimmed until it's saved. If it fails, that sample says so until the next press.
- A vote may have a short reason, which is dropped if the vote changes sides. A call to give a
  reason, even an empty one, is refused if it would change the side.
- Equal weight on both sides is a tie, which is neither a yes nor a no.
- A vote that nobody has voted in can't be closed, only withdrawn. Nor can its collection, and the
  buyer is told which samples have no votes.
- Withdrawing a vote throws its votes away unseen, and puts the sample back among the drafts, outside
  any collection. A collection's last sample can't be withdrawn alone. Withdrawing a whole collection
  puts it back in preparation, with the samples that it still has.
- "Try again" makes an ordinary draft with the sample's details, target and photo, outside any
  collection. It starts with no votes, and is judged by its own target and sales.
- Each try links only to the one just before it and the one just after, by their current names. A
  team member reads "Tried again as …" only while the new try isn't a draft.

Sales:
- Correcting sales corrects today's weights too, as if the right figure had been entered then. So
  the call keeps its date and its place in a history. Sales that are removed and entered again date
  from the new entry.
- A run that sold out below its target reads "Sold out below target", and never as a miss. Histories
  list it as "No change", and both track records under Verdicts leave it out.

Collections:
- A collection has a name of up to 80 characters, 1 to 60 places, a selling period of 1 to 52 weeks
  and up to 60 drafts, and needs two to open. The period only tells people what to count.
- Saving a collection adds the drafts that the buyer ticked and takes out those that she unticked.
  Deleting it keeps its drafts.
- Its samples rank by yes weight minus no weight, and then by yes votes minus no votes. Equals share
  a rank, as in 1, 2, 2, 4. The plain rank goes by the second margin alone. Within a rank, and on the
  Vote screen, samples are in the order that their drafts were made.
- A weighted yes is "Picked" if it fits in the places with all that rank above or level with it, and
  "Tied for a place" if there's room for only some of its rank. Places may stay empty.
- Changed rows of a ranking stay in that tab as unsaved until they're saved or discarded, and
  discarding several asks first. A save adds one signed entry for each, or else saves nothing and
  marks each that's invalid, or whose outcome someone else has changed since the screen was opened, or
  since the earlier visit on which she changed the row. The mark says what it's now, and saving again
  replaces that.
- The Desk lists a closed collection, as "Closed", while any of its samples is waiting for a decision
  or sales. Those come after the open ones, with the earliest close first.
