# Notes

## Open questions about the spec
- **Should one head buyer be trusted alone?** Here they are, and can decide a verdict in two ways.
  They can enter false sales, close a vote and then remove them, which leaves the verdict with the
  false weights, and the only trace under the other samples' "Who entered what". Or they can invite
  a second address of their own, and vote twice. Sales or invitations could need a second person.
- **Should someone's invitations end when they're disabled or demoted?** Here they last their week.
  So an admin who has invited a second address as an admin can come back by it. Ending them would
  also end their honest ones. For now, look under People for anyone who is still "Invited".
- **Should the turnout be shown?** Here everyone sees it as it rises. That never tells which way
  someone voted, but it can tell that they have, as when everyone has. It could be kept for head
  buyers, or left out.
- **Is the target a number of pieces, or a share of the run?** "How many sold of those that were
  made" can be read either way. Here it's a number of pieces. The head buyer enters both how many
  were made and how many sold, and only the number sold is compared with the target. So a run that's
  smaller than its target misses even if it sells out, and the form warns of that.
- **When is a weight kept between one and ten?** Here it's once, after the whole sum. So seven right
  calls and then a wrong one leave a weight of ten, and not nine.
- **May the head buyer vote?** Here they may, though they also set the target and enter the sales
  that judge their own calls. Every figure that they enter stays on show, with their name.
- **Do names show after the close?** Here they do, with each vote's reason and weight, so that anyone
  can check a verdict. Nobody is shown another's history, but they could piece it together.
- **Does the verdict bind the head buyer?** Here it's advice. They may make a sample that the team
  turned down, or drop one that it liked.
- **Should a verdict keep the names that people had at the close?** Here it shows today's names.
  Nobody can take a colleague's, but they can take one that a colleague has given up, or spell it
  with a lookalike letter from another alphabet. That changes how an old verdict reads, but none of
  its figures. Verdicts could save the names instead, or only head buyers could change one.

## Rules that must always hold
Who may do what:
- A **visitor** sees nothing but the sign-in form. Nobody joins without an invitation.
- A **team member** votes, and sees the open samples, every verdict and their own history.
- A **head buyer** can also prepare samples, open, withdraw and close votes, enter what was made and
  sold, and invite or disable team members. Only head buyers see drafts.
- An **admin** can do all that a head buyer can, and also gives out roles.
- Nobody is given a name that someone else has, even someone who's only invited or has left. Case,
  spacing, invisible characters and the dot on an i don't make a name different.

Voting:
1. The target is set before anyone votes. Once a vote is open, nothing about its sample changes.
2. I have one vote on each sample. Only I can cast or change it, and only while the vote is open.
3. Until the close, nobody else is shown my vote, my reason or whether I've voted, not even a head
   buyer or an admin. Everyone sees how many people have voted.
4. A verdict counts every vote once, at the weight that its voter had at the close. It has at least
   one vote, says who closed it and when, and leaves no ballots behind.
5. A verdict never changes and is never removed, whatever sells later.

Weights:

6. My weight is five, plus my right calls, minus my wrong ones, kept between one and ten. My
   history lists each of my closed votes once, and adds up to that weight.
7. My yes was right if the sample sold at least its target, and my no was right if it sold fewer.
8. A sample that wasn't made, that has no sales entered or that I didn't vote on changes nothing.
9. Sales are only entered after the close, and never exceed what was made. A mistake can be
   corrected, but the earlier figure stays on record.

## Other rules that a user would notice
- A vote can be changed or taken back until the close. It may have a short reason, which is dropped
  if the vote changes sides.
- Equal weight on both sides is a tie, which is neither a yes nor a no.
- A vote that nobody has voted in can't be closed, only withdrawn.
- Withdrawing a vote throws its votes away unseen, and puts the sample back among the drafts.
- Correcting sales corrects today's weights too, as if the right figure had been entered then. So
  the call keeps its date and its place in a history. Sales that are removed and entered again date
  from the new entry.
- The votes of someone whose account is disabled still count, even on a sample that's still open.
- An admin who's added by ADMIN_EMAIL is called "Admin", or "Admin 2" and so on if that's taken.
- A sample has one photo, which the page shrinks to 1,600 pixels. Without one, it gets a sketch.
- The page is in Turkish or English, by the browser's language or the account menu. Mail is in both.
- Prices are in Turkish lira.
