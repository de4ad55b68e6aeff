# Notes

## Open questions about the spec
None.

## Rules that must always hold
Who may do what:
- A **visitor** sees nothing but the sign-in form. Nobody joins without an invitation.
- A **team member** votes, and sees the open samples, every verdict and their own history.
- A **head buyer** can also prepare samples and collections, open, withdraw and close votes, enter
  what was made and sold, and invite or disable team members. Only head buyers see drafts, and
  collections that haven't opened.
- An **admin** can do all that a head buyer can, and also gives out roles.
- Nobody gets in by an invitation whose sender has been disabled or demoted since sending it.
- One head buyer is trusted alone with sales and invitations, and may vote too. A verdict is only
  advice to them, and every figure that they enter stays on record.
- Nobody is given a name that someone else has, even someone who's only invited or has left. Case,
  spacing, punctuation, invisible characters and the dot on an i don't make a name different.
- A new name has only letters of any alphabet, their accents, digits, spaces, full stops, hyphens and
  apostrophes, with at least one letter that can be seen. Names that people already have, and those
  that verdicts kept, stay as they are.

Voting:
1. The target is a number of pieces, and is set before anyone votes. Once a vote is open, nothing
   about its sample changes.
2. I have one vote on each sample. Only I can cast or change it, and only while the vote is open.
3. Until the close, nobody else is shown my vote, my reason or whether I've voted, not even a head
   buyer or an admin. Everyone sees the turnout, even where it tells who has voted. After the close,
   everyone sees each vote with its voter's name, reason and weight.
4. A verdict counts every vote once, at the weight that its voter had at the close. It has at least
   one vote, says who closed it and when, and leaves no ballots behind.
5. A verdict never changes and is never removed. No later change of name or sales alters its figures,
   or the names that it kept.

Weights:

6. My weight is five, plus my right calls, minus my wrong ones. It's kept between one and ten once,
   after the whole sum. My history lists each of my closed votes once, and adds up to that weight.
7. My yes was right if the sample sold at least its target. My no was right if it sold fewer, and
   any piece was left unsold.
8. A sample that wasn't made, that has no sales entered or that I didn't vote on changes nothing.
   Nor does a run that sold out below its target, whenever its figures were entered.
9. Sales are only entered after the close, and never exceed what was made. A mistake can be
   corrected, but the earlier figure stays on record.

Collections:

10. A draft is in one collection at most. A collection's votes open together, on just what the buyer
    saw. From then on its name, places and period are fixed, and no sample joins it.
11. Its votes close together, with one weight for each person, and nothing gives away its ranking
    before then.
12. Its ranks and picks follow from its verdicts and places alone, and never change.
13. No more samples are picked than there are places, and none is picked while one that ranks above
    it isn't. A pick is only advice, and changes no outcome or weight.

Trying again:

14. Only a head buyer tries a sample again, and only a closed one. That changes no verdict, ranking,
    outcome or weight.
15. No sample has more than one next try, and no link between tries leads to something that's gone.
    The two stay linked until the new one's draft is deleted.

Keeping people's work:

16. A photo, decision or vote that I chose is saved, or shown as unsaved, unless I replace or discard
    it. A reload or signing out may drop it.
17. My save never undoes a colleague's change to something that I didn't touch.

## Other rules that a user would notice
- A vote can be changed or taken back until the close. It may have a short reason, which is dropped
  if the vote changes sides. A call to give a reason, even an empty one, is refused if it would
  change the side.
- The last press on a sample stands, however quickly it follows the others. Its button is dimmed until
  it's saved. If it fails, that sample says so until the next press on it.
- A verdict keeps the names that its voters and its closer had at the close, and each entry under
  "Who entered what" keeps the name that it was signed with. If today's name is different at all,
  both are shown, as in "Can (now Ali)". README.md gives the limits of that.
- Equal weight on both sides is a tie, which is neither a yes nor a no.
- A vote that nobody has voted in can't be closed, only withdrawn. Nor can its collection, and the
  buyer is told which samples have no votes.
- Withdrawing a vote throws its votes away unseen, and puts the sample back among the drafts, outside
  any collection. A collection's last sample can't be withdrawn alone. Withdrawing a whole collection
  puts it back in preparation, with the samples that it still has.
- A collection has a name of up to 80 characters, 1 to 60 places, a selling period of 1 to 52 weeks
  and up to 60 drafts, and needs two to open. The period only tells people what to count.
- Saving a collection adds the drafts that the buyer ticked and takes out those that she unticked. The
  rest stay as they now are, and she's asked nothing about them. A box that she put back as it was
  counts as untouched.
- Deleting a collection keeps its drafts. A draft in a collection can still be edited or deleted.
- A collection's samples rank by yes weight minus no weight, and then by yes votes minus no votes.
  Equals share a rank, as in 1, 2, 2, 4. The plain rank goes by the second margin alone. Within a
  rank, and on the Vote screen, samples are in the order that their drafts were made.
- A weighted yes is "Picked" if it fits in the places with all that rank above or level with it, and
  "Tied for a place" if there's room for only some of its rank. Places may stay empty.
- A save on a collection's screen adds one signed entry for each changed row, or else saves nothing.
  A changed row is marked if it's invalid, or if someone else has changed that sample's outcome since
  the screen was opened, or since the earlier visit on which she changed the row. The mark says what
  it's now, and saving again replaces that.
- Changed rows are shown as unsaved, and stay in that tab through links, Back and reloads until they're
  saved or discarded. Discarding several asks first. A row that comes to read just as it's saved is
  no longer unsaved.
- The Desk lists a closed collection, as "Closed", while any of its samples is waiting for a decision
  or sales. Those come after the open ones, with the earliest close first.
- "Try again" makes an ordinary draft with the sample's details, target and photo, outside any
  collection. It starts with no votes, and is judged by its own target and sales.
- Each try links only to the one just before it and the one just after, by their current names. A
  sample that has a next try can't be tried again, unless that one's draft is deleted.
- Since only head buyers see drafts, a team member reads "Tried again as …" only once the new try's
  vote has opened, and no longer if it's withdrawn.
- Correcting sales corrects today's weights too, as if the right figure had been entered then. So
  the call keeps its date and its place in a history. Sales that are removed and entered again date
  from the new entry.
- A run that sold out below its target reads "Sold out below target", and never as a miss. Histories
  list it as "No change", and both track records under Verdicts leave it out.
- The votes of someone whose account is disabled still count, even on a sample that's still open.
- An invitation belongs to whoever last sent it, and People shows who that is while it's waiting.
- Disabling or demoting someone ends their waiting invitations at once, as if withdrawn. No link to
  them works, not even one for a forgotten password, and their names and addresses are free. Enabling
  or promoting the sender brings none back. People who have joined are untouched.
- An invitation from before senders were saved ends when any head buyer or admin is disabled or
  demoted. Someone who is only invited to be one doesn't count, since they can't have sent it. Nor
  does anyone who lost access before senders were saved, which README.md has advice on.
- An old name that couldn't be given today can be saved again as it is, or have its invitation sent
  again. Once it's changed, it can't be taken back. Its symbols count as punctuation, so "Ece 👗"
  keeps anyone else from being "Ece".
- A new name can't have an invisible character at all, or an accent that isn't on a letter.
- An admin who's added by ADMIN_EMAIL is called "Admin", or "Admin 2" and so on if that's taken.
- A sample has one photo, which the page shrinks to 1,600 pixels. Without one, it gets a sketch.
- A chosen photo shows on its own draft at once, as on its way or as failed. A failed one holds up no
  other, and trying it again sends no other. A newer choice for the same draft replaces it.
- Until that photo is saved or removed, its tab can't open the draft's vote or its collection's, and
  names the draft. If another buyer deletes or opens the draft meanwhile, the Desk shows the photo.
- The page is in Turkish or English, by the browser's language or the account menu. Mail is in both.
- Prices are in Turkish lira.
