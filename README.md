# An Eye for Sellers

A fashion team votes yes or no on sample garments, and each person's vote grows or shrinks with how their earlier calls sold. The head buyer sets a sales target, opens and closes the vote, and later enters the sales. Everyone sees the weighted verdict, the plain count beside it and the history behind their own weight. The page is in Turkish and English. NOTES.md has the rules, and the questions that the brief left open.

## Starting it

    ADMIN_EMAIL=you@example.com ADMIN_PASSWORD=a-long-password stet run --watch

Open http://127.0.0.1:8081 and sign in with those. Invite the team under People, and add a sample under Desk. `stet run` prints each invitation in place of mailing it. Without those two settings the server still starts, but nobody can sign in until it has been given them once. Admins can demote or disable each other.

`stet prove --thorough` and `stet test --thorough --scripts` check it. The tests need Node 22.15 or later, Python 3.9 or later, and Chromium.

## What's proved
For every change that the server can save (`State.rules` in src/state.stet):
- A sample's details and target never change once its vote is open.
- Only you can cast or change your vote, and only while the vote is open. A head buyer can withdraw the whole sample, which throws all of its votes away.
- A verdict has every vote exactly once, as it was cast, at its voter's weight at the close.
- A verdict is never changed or removed, whatever sells later.
- Only a head buyer or an admin prepares, opens, withdraws or closes a vote, or enters sales. Sales come only after the close, and a correction leaves the earlier figures on record.

About the sums (share/ and src/weighing.stet):
- The weight that a verdict uses is five, plus right calls, minus wrong ones, kept between one and ten. Only samples whose latest entry is a sales figure count.
- The weighted tally and the plain count add up those votes correctly, and weights never overrule a team that agrees. One more right call never lowers a weight, and one more wrong call never raises it.

About hidden votes (src/privacy.stet):
- Which way someone else has voted, and why, makes no difference to what the list of open samples or a sample's screen is sent. How many have voted is shown on purpose. The compiler checks that other people's ballots are only opened to close a vote and to check that verdict.

The proofs take Stet's store and sign-in on trust.

## What's only tested
- All that the page shows, including the history, its chart and each way of counting's track record.
- That what's saved is what was asked for, and that allowed actions aren't refused.
- That no other route gives a vote away, and that strangers, drafts, photos and accounts are kept apart.
- Stale screens, races, lost replies, crashes and restarts.
- test/seasons.py compares 200 verdicts from the built server with a plain model. With 3,000 samples and 12 people, a close took under 0.1 s.

Whoever can read the server's data folder can read open votes. The Turkish hasn't been read by a native speaker.

## Finding your way
- share/ has the sums, which both sides use. src/ is the server: start at state.stet, rules.stet and access.stet. site/ is the page, which starts in site/src/app.stet.
- After changing the page's words, run `stet build`, and translate what site/tmp/tr.missing.json lists into site/catalogs/tr.json.
- The page uses Stet's look, data_table, zoomable, uploads, icons, dialog, menus and toasts. It leaves out tabs, since each screen has its own address, and shortcuts, since a stray key shouldn't cast a vote. The chart and the bars are plain SVG, as Stet has no part for them.

## Putting it online
Stet's pages are experimental.

For a hosting service, run `stet release --verify --target x86_64-linux-gnu` and then `stet deploy docker`, which adds a Dockerfile and out/backup. Ship everything in out/, and give it these settings. `stet doc DEPLOY BACKUPS` has the rest.
- HOST=0.0.0.0 serves other machines, and PORT is 8080 by default. HOSTS lists the names that people call it by, separated by commas, such as notes.example.com or a router's nas.lan or nas.fritz.box. The server refuses any other, apart from an address or a local name such as localhost.
- STET_BEHIND_PROXY=https says that a proxy in front of it handles TLS. With no proxy, as on a local network, set it to `none`. Passwords and cookies then travel unencrypted.
- DATA is the folder that it saves in, which has to be on a disk that lasts. After the first start, set DATA_THERE=1, so that it won't start empty if that disk is missing. Back it up with `out/backup --from FOLDER --to NEW_FOLDER`, and never with cp.
- ADMIN_EMAIL and ADMIN_PASSWORD add an admin. Use an address that's yours, since its mail can reset the password. If no admin can sign in, a new address adds another.
- SMTP is the mail relay's HOST:PORT, and SMTP_LOGIN is user:password@HOST if it needs a login. MAIL_FROM is the sender's address, and SITE_URL is where a mail's links lead.
