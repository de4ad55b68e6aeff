# An Eye for Sellers

This web app helps the team at a clothing shop decide which sample garments to make. A head buyer gives each sample a sales target, and the team votes yes or no on whether it will reach that. The votes stay hidden until she closes the vote, and then everyone sees the weighted verdict, with the plain count beside it.

When she later enters the sales, each vote turns out to have been right or wrong. A person's vote weighs five, plus their right calls, minus their wrong ones, and never less than one or more than ten. So those with an eye for sellers come to count for more.

Samples can also be put to the vote together, as a collection that's ranked at its close, and a closed sample can be tried again as a new draft. The page is in Turkish and English. NOTES.md has the rules in full.

## Trying it

Start the server from this folder. It saves its data in data/.

    ADMIN_EMAIL=admin@example.com ADMIN_PASSWORD=a-long-password stet run

1. Open http://127.0.0.1:8080, and sign in with that address and password. You're the admin, who can do all that a head buyer can.
2. Under **People**, type `Ali` and `ali@example.com`, and press **Invite**. The server prints the invitation in place of mailing it.
3. Open the link that it printed in a private window, which will be Ali's. Type `another-password`, press **Set password** and **Sign in with it**, and sign in as `ali@example.com`.
4. In your own window, go to **Desk** and press **New sample**. Give it the name `Linen coat`, a price of `2500` and a sales target of `100`. Press **Save draft**, **Open the vote** and **Open it**.
5. The coat appears in Ali's window. Press **Yes** there, and **No** in yours.
6. Press **Close the vote** and **Close it**. Everyone starts with a weight of five, so the weighted verdict is a tie, at "5 for, 5 against". The plain count is "1 for, 1 against".
7. A verdict is only advice, so press **Make it** anyway. Press **Enter sales**, type `200` pieces made and `150` sold, and press **Save sales**. The coat now reads "Met its target".
8. Go to **Vote weight** in each window. Ali's yes was right, so his vote now weighs 6, and yours weighs 4. The coat's verdict is still a tie, but if you two disagree on the next sample, his side wins.

## Limits
- A name may use lookalike letters, such as those of another alphabet, so it can look like a colleague's. Names from before the rules for new ones stay as they are, even two that read alike.
- A verdict keeps the names that people had at the close, but verdicts and entries from before names were kept go on showing today's names.
- If the mail relay refuses an invitation, that shows only in the server's log. People still lists the person as "Invited".
- Someone who has joined stays when their inviter is disabled, and People doesn't show who invited them.
- Verdicts doesn't remember its sort order.
- A photo or a vote that hasn't been saved is only in its tab, and a reload drops it. A collection's unsaved decisions last through a reload, but not a closed tab or a sign-out.
- The turnout can tell who has voted, as when everyone has, or when someone watches it rise. Whoever can read the server's data folder can read open votes, and its log says who cast a vote and when.
- A close takes longer as the verdicts and the team grow, and the server stops a call after ten seconds. Closing 60 samples with 50 voters, who had all voted in 1,250 earlier verdicts, took under half a second.
- The Turkish hasn't been read by a native speaker.

## What's proved
The proofs are about what the server does with a request. The rules on what may change are in `State.rules`, in src/state.stet, and are checked on every change too.
- Once a vote is open, its sample's details and target never change. Until it's closed or withdrawn, you can always cast, change or take back your vote, and nobody else can.
- When you read samples, collections, drafts, verdicts or your history, all that you learn of other people's open votes is how many there are.
- A verdict has every vote once, as it was cast, at its voter's weight at the close. It says who closed it and when, and is never changed or removed. The two tallies that its screen is sent come from those votes alone, and are added up correctly.
- That weight is five, plus right calls, minus wrong ones, kept between one and ten, by each sample's latest sales. A sample that wasn't made, or that sold out below its target, changes nothing. Your history has each of your closed votes once, and adds up to your weight.
- Only a head buyer prepares, opens, withdraws or closes a vote, enters sales or sets someone else's name. Sales come only after the close, each entry is signed and dated, and a correction leaves the earlier figures on record.
- A collection's votes open together and close together, and its name, places and period are fixed once it's open. Its ranking follows from its verdicts and places alone. No more samples are picked than there are places, and none while one that ranks above it isn't.
- Editing a collection changes no draft but those that the page says were ticked or unticked, and takes none from another collection. Its decisions and sales are saved whole or not at all.
- Trying a sample again adds one draft, and changes nothing else. No sample has more than one next try, and a try's earlier sample is always there, and closed.
- Nobody is given a name that someone else has, and no invitation is recorded in the name of anyone but its sender.

The proofs take Stet's store and sign-in on trust. They don't cover a call that panics, a full disk or how long a reply takes, and rows from a backup or another build aren't checked again.

## What's only tested
- Everything that the page shows and sends is only tested. That includes keeping unsaved photos, decisions and votes, and what the page says that a buyer saw or ticked.
- So are accounts, which roles count as a head buyer, which spellings count as the same name, which characters a name may have, and that invitations end when their sender loses access.
- So are editing drafts, their photos, the wording of a saved reason and the rest of preparing a collection. So is that opening a collection gives exactly one sample for each draft, and that a valid opening, withdrawal or save of a collection's rows is accepted.
- That the list of people, the team's size and the replies to changes give away no open vote is tested by playing each secret two ways, and comparing the replies. The same goes for hiding drafts and collections in preparation from the team.
- Stale screens, races, lost replies, crashes and restarts are simulated. Scripts in test/ compare the built server with a plain model over 200 verdicts, time the largest collection, and open data that two earlier releases wrote.

That no more were sold than made is checked on every request, by its type.

To check all of this, run `stet prove --thorough` and then `stet test --thorough --scripts`. The tests need Node 22.15 or later, Python 3.9 or later, and Chromium.

## Putting it online
Stet's pages are experimental.

For a hosting service, run `stet release --verify --target x86_64-linux-gnu` and then `stet deploy docker`, which adds a Dockerfile and out/backup. Ship everything in out/, and give it these settings. `stet doc DEPLOY BACKUPS` has the rest.
- HOST=0.0.0.0 serves other machines, and PORT is 8080 by default. HOSTS lists the names that people call it by, separated by commas, such as samples.example.com or nas.lan. The server refuses any other, apart from an address or a local name such as localhost.
- STET_BEHIND_PROXY=https says that a proxy in front of it handles TLS. With no proxy, as on a local network, set it to `none`. Passwords and cookies then travel unencrypted.
- DATA is the folder that it saves in, which has to be on a disk that lasts. After the first start, set DATA_THERE=1, so that it won't start empty if that disk is missing. Back it up with `out/backup --from FOLDER --to NEW_FOLDER`, and never with cp.
- ADMIN_EMAIL and ADMIN_PASSWORD add an admin, and nobody can sign in until they've been given once. Use an address that's yours, since its mail can reset the password. If no admin can sign in, a new address adds another.
- SMTP is the mail relay's HOST:PORT, and SMTP_LOGIN is user:password@HOST if it needs a login. MAIL_FROM is the sender's address, and SITE_URL is where a mail's links lead.

Back up the data before you upgrade, since an earlier release may refuse what a later one has saved. If People then lists someone as "Invited" with no sender, withdraw that invitation or send it again. It's from before senders were saved, so it still works even if its sender had already lost access.

## Finding your way
The server is in src/, where state.stet, its part rules.stet and access.stet are the places to start. The page is in site/, and starts in site/src/app.stet. The sums and types that both use are in share/. In the code, a collection is a *plan* while it's being prepared. AGENTS.md says what to keep to when you change it.

The page uses Stet's look, data_table, zoomable, uploads, icons, dialog, menus and toasts. It leaves out these parts:
- It has no tabs, since each screen has its own address, and no shortcuts, since a stray key shouldn't cast a vote.
- A collection's drafts are ticked in a list, and not typed into combobox's MultiSelect, since buyers pick dozens by their pictures.
- The ranking has ordinary fields in its rows, and not data_table's grid, since they're saved together and have to work as cards on a phone. Its unsaved rows are in a storage slot, and not drafts.Autosave, whose form would stop a save over a colleague's change to another row.

The chart and the bars are plain SVG, as Stet has no part for them.
