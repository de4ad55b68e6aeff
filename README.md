# An Eye for Sellers

A fashion team votes yes or no on sample garments, and each person's vote grows or shrinks with how their earlier calls sold. The head buyer sets a sales target, opens and closes the vote, and later enters the sales. Everyone sees the weighted verdict, the plain count beside it and the history behind their own weight. Samples can also be put to the vote as a collection, which is ranked at its close, and whose decisions and sales are saved in one go. A closed sample can be tried again as a new draft, and the two link to each other. The page is in Turkish and English. NOTES.md has the rules.

## Starting it

    ADMIN_EMAIL=you@example.com ADMIN_PASSWORD=a-long-password stet run --watch

Open http://127.0.0.1:8081 and sign in with those. Invite the team under People, and add a sample or a collection under Desk. `stet run` prints each invitation in place of mailing it. Without those two settings the server still starts, but nobody can sign in until it has been given them once. Admins can demote or disable each other.

Back up the data before you upgrade. Old data opens, but an earlier release refuses data that has something it doesn't know, such as a collection or a sample that was tried again.

If you upgrade from a release that didn't save who sent each invitation, look under People for anyone who is "Invited" with no sender, and withdraw the invitation or send it again. Its sender may have lost access before the upgrade, and nothing recorded that. So it works until its link expires, or the next head buyer or admin is disabled or demoted.

`stet prove --thorough` and `stet test --thorough --scripts` check it. The tests need Node 22.15 or later, Python 3.9 or later, and Chromium.

## Limits
- A name may use lookalike letters, such as those of another alphabet, so it can look like a colleague's. Names from before the rules for new ones stay as they are, even two that read alike.
- A verdict keeps the names that people had at the close, but verdicts and entries from before names were kept go on showing today's names.
- If the mail relay refuses an invitation, that shows only in the server's log. People still lists the person as "Invited".
- Someone who has joined stays when their inviter is disabled, and People doesn't show who invited them.
- Verdicts doesn't remember its sort order.
- A photo or a vote that hasn't been saved is only in its tab, and a reload drops it. A collection's unsaved decisions last through a reload, but not a closed tab or a sign-out.

## What's proved
For every change that the server can save (`State.rules` in src/state.stet, which no change may skip):
- A sample's details and target never change once its vote is open.
- Only you can cast or change your vote, and only while the vote is open. A head buyer can withdraw the whole sample, which throws all of its votes away.
- A vote that changes sides loses its reason.
- A verdict has every vote exactly once, as it was cast, at its voter's weight at the close. It has at least one vote, says who really closed it and when, and leaves no ballots behind.
- A new verdict keeps the names that its voters and its closer had at the close, and a new entry keeps the name of whoever entered it.
- A verdict is never changed or removed, whatever sells later and whoever is renamed.
- Only a head buyer or an admin prepares, opens, withdraws or closes a vote, or enters sales. Sales come only after the close, each entry is signed and dated, and a correction leaves the earlier figures on record.
- Nobody is given a name that someone else has, or a new one that the check of its characters refuses. Which spellings count as the same name, and which characters pass that check, are only tested.
- An invitation is never recorded in the name of anyone but the head buyer or admin who sent it. That its sender is recorded at all, and that it ends when they lose access, is only tested.
- Only a head buyer or an admin prepares, opens, withdraws or closes a collection. A draft is in one at most, and only while that's being prepared.
- A collection's votes all open at once, and no sample joins it later. From then on its name, places and period are fixed. Withdrawing it leaves none of its samples open.
- Its votes all close at once, with one weight for each person. A closed collection is never changed or removed, and never gains or loses a sample.
- No sample has more than one next try, and a try's earlier sample is always there, and closed. Editing a draft never changes which sample it's another try at.

That the main actions work (claims on each mutation):
- While a vote is open, you can always cast or take back yours, and a head buyer can always withdraw it, or close it if anyone has voted. The exceptions are that a collection's last sample can't be withdrawn alone, and none of its samples can be closed alone.
- After the close, the server always accepts one sample's sales, unless the buyer's screen was out of date.
- The side that you chose and the sales that were entered are what's saved, and a vote opens on the details and target that the buyer saw.
- Giving a reason never changes your side, and a call to give one that's refused saves nothing.
- Voting on a sample, opening, withdrawing or closing it, or entering its sales leaves every other sample's votes, verdict and sales alone.
- A draft in a collection can't be opened alone, and a sample that's withdrawn alone becomes a draft in no collection.
- Saving a collection changes no draft but those that the page says were ticked or unticked, and never takes one from another collection. If it's accepted, the ticked ones are in and the other unticked ones are out.
- A collection only opens if the buyer saw at least two drafts in it. It has the name, places and period that they saw, and each of those drafts' details and target. That it has exactly one sample for each draft is only tested.
- A head buyer can close an open collection just when each of its samples has a vote. Opening, withdrawing or closing it leaves every other sample's votes, verdict and sales alone.
- A collection's decisions and sales are saved whole or not at all, and no other sample gets an entry. The save is refused if a row's outcome isn't the one that the page says the buyer saw.
- A head buyer can try a sample again just when it has closed and has no next try. That adds one draft, with the same details, target and photo and in no collection, and changes no other row. So it changes no verdict, ranking, outcome or weight.
- A try keeps its link when it's opened or withdrawn, alone or with a collection.

About the sums (share/ and src/weighing.stet):
- The weight that a verdict uses is five, plus right calls, minus wrong ones, kept between one and ten. Only samples whose latest entry is a sales figure count.
- A run that sold out below its target leaves everyone's weight as if its sales had never been entered. Any other run's calls are judged by the target.
- The weighted tally and the plain count add up those votes correctly, and weights never overrule a team that agrees. One more right call never lowers a weight, and one more wrong call never raises it.
- A sample's rank, its plain rank and whether it's picked or tied for a place are as NOTES.md gives them.

About what the server sends (src/samples.stet, archive.stet, collections.stet, tries.stet, history.stet and finality.stet):
- A closed sample's screen is sent just the saved verdict's votes and weights, and their tallies. Verdicts, the Desk and "Latest verdicts" are sent those tallies too. So later sales and changes of name make no difference to them.
- A closed sample's screen is sent the names that people had at the time, and today's too where they differ. It's sent every entry under "Who entered what", newest first.
- A collection's screen is sent a ranking just when it has closed. That has each of its samples once, best first, with the saved verdict's tallies. Its ranks and picks come from those and the places alone, so they never change. The name, target and outcome that are sent in each row are only tested.
- In that ranking, no more are picked than there are places, and none is picked while one that ranks above or level with it isn't.
- A sample's or a draft's screen is sent links to just the try before and the try after. Each leads to something that's there, by its current name. A team member's links give no draft away.
- Verdicts is sent every closed sample exactly once, and the Desk every one that's waiting for a decision or its sales.
- Your history has each of your closed votes exactly once, as it was counted, and judged by the latest sales. It's in order of date, and correcting a sales figure leaves its call's date alone. It adds up to the weight that you're shown, which is the one that your vote would be given at a close right now.

About hidden votes (src/privacy.stet, and the claims in src/main.stet):
- When you read samples, collections, drafts, verdicts or your history, all that you learn of other people's open votes is how many there are. Nothing else depends on who cast them, which way or why, so no ranking is given away. For the list of people, the team's size and the replies to changes, that's only tested.
- For every route, including any added later, the compiler checks that other people's ballots are only listed, looked up or opened to close a vote and to check a change against the rules. That doesn't cover a new function in src/state.stet or its two parts, which can reach the table itself. Nor does it cover a new route in src/verdicts.stet that closes a copy of the data, or one that runs the rules on a guessed verdict.

### Where the proofs stop
- They cover what the server does with a request, and the reply that it works out. Delivering those, and all that the page sends and shows, is only tested. That includes what the page says the buyer saw or changed.
- Which roles count as a head buyer is only tested. So is that a photo stays with its sample when a vote is opened or withdrawn.
- They take Stet's store and sign-in on trust, including who made each request. They don't cover a call that panics, a full disk, or how long a reply takes.
- The rules are about this build's changes. Rows from a backup or another build aren't checked again.

## What's checked as it runs
- That only a head buyer can set someone else's name is checked on every change, and isn't proved. The proved rules are checked on every change too.
- Each request is checked against its types, which is what refuses more sold than made.

## What's only tested
- All that the page shows, including the history, its chart and each way of counting's track record.
- Editing drafts, photos, accounts and invitations, that a reason is saved as it was typed, and the order of the desk. So is that the list of open samples is whole, with the right turnout.
- That a chosen photo, decision or vote is saved or shown as unsaved, and that a collection's form sends just the boxes that were changed. src/photos.tests, outcomes.tests, voting.tests and plans.tests each compare the page with a plain model, over drawn steps.
- That spaces, punctuation and invisible characters don't make a name different. src/names.tests tries every one that Unicode lists.
- Preparing and deleting a collection, changing its name, places and period, and that a new one can't take a draft from another. So is that a valid opening, withdrawal or save of rows is accepted, that an opening has no sample or photo that the buyer didn't see, and that a withdrawn collection's drafts keep their photos.
- That deleting a try's draft lets its sample be tried again, and that a sample keeps its photo whatever becomes of the draft that shares it.
- Which samples a refused close names, the list of closed collections, which of them the Desk shows, and which rows the page sends and marks.
- That nobody gets in by an invitation whose sender has since been disabled or demoted. src/people.tests compares every mailed link with a model, over drawn steps. The compiler checks that no other route calls the library to invite, demote or disable someone.
- That old data still opens, and is treated as NOTES.md says. test/upgrade.py starts the built server on data folders that two earlier releases wrote.
- That no mutation or other route tells who has voted, which way or why, or that there's a draft or a collection in preparation. src/access.tests plays each secret in two worlds and compares the replies. It also tests that strangers, photos and accounts are kept apart.
- That refusals are in Turkish too, for those that src/routes.tests provokes.
- Stale screens, races, lost replies, crashes and restarts.
- test/seasons.py compares the built server with a plain model over 200 verdicts. It has several targets and open votes, changed and retracted votes, changes of name, withdrawals, corrected sales, runs that sell out, collections, tries and crashes. A close's time grows with the verdicts and with the square of the team, and was 0.1 s for 1,250 verdicts and 50 people who all had the longest names and reasons. The server stops a call after 10 s.
- test/largest_collection.py closes 60 samples with 50 voters after 1,250 verdicts, and fails if that takes five seconds. With the argument 50, so that everyone has voted in every earlier verdict, the close took 0.33 s, and no other call on a collection took over 25 ms.

The turnout itself can tell who has voted, as when everyone has, or when someone watches it rise. Whoever can read the server's data folder can read open votes, and its log says who cast a vote and when. The Turkish hasn't been read by a native speaker.

## Finding your way
- share/ has the sums, which both sides use. src/ is the server: start at state.stet, its parts rules.stet and ballots.stet, and access.stet. A collection is a *plan* while it's being prepared. site/ is the page, which starts in site/src/app.stet.
- After changing the page's words, run `stet build`, and translate what site/tmp/tr.missing.json lists into site/catalogs/tr.json.
- The page uses Stet's look, data_table, zoomable, uploads, icons, dialog, menus and toasts. It leaves out tabs, since each screen has its own address, and shortcuts, since a stray key shouldn't cast a vote. A collection's drafts are ticked in a list, and not typed into combobox's MultiSelect, since buyers pick dozens by their pictures. The ranking has ordinary fields in its rows, and not data_table's grid, since they're saved together and have to work as cards on a phone. Its unsaved rows are in a storage slot, and not drafts.Autosave, whose form would stop a save over a colleague's change to another row. The chart and the bars are plain SVG, as Stet has no part for them.

## Putting it online
Stet's pages are experimental.

For a hosting service, run `stet release --verify --target x86_64-linux-gnu` and then `stet deploy docker`, which adds a Dockerfile and out/backup. Ship everything in out/, and give it these settings. `stet doc DEPLOY BACKUPS` has the rest.
- HOST=0.0.0.0 serves other machines, and PORT is 8080 by default. HOSTS lists the names that people call it by, separated by commas, such as notes.example.com or a router's nas.lan or nas.fritz.box. The server refuses any other, apart from an address or a local name such as localhost.
- STET_BEHIND_PROXY=https says that a proxy in front of it handles TLS. With no proxy, as on a local network, set it to `none`. Passwords and cookies then travel unencrypted.
- DATA is the folder that it saves in, which has to be on a disk that lasts. After the first start, set DATA_THERE=1, so that it won't start empty if that disk is missing. Back it up with `out/backup --from FOLDER --to NEW_FOLDER`, and never with cp.
- ADMIN_EMAIL and ADMIN_PASSWORD add an admin. Use an address that's yours, since its mail can reset the password. If no admin can sign in, a new address adds another.
- SMTP is the mail relay's HOST:PORT, and SMTP_LOGIN is user:password@HOST if it needs a login. MAIL_FROM is the sender's address, and SITE_URL is where a mail's links lead.
