# Reviews

The three bugs below have since been fixed. So have the unsaved decisions, the dropped last press and
names that copy the page's words. README.md's Limits has those of the rest that the owner chose to keep.

## 2027-01-09, second review, at bb5145a
I read the server and the page, and ran the built program through Chromium, looking where the first
review didn't. I found one new bug. No code has changed since that review, so its two are still open.

### The bug
**While one photo is waiting to be sent, photos chosen for other drafts are ignored with no warning,
and their votes can open without them.**
- Input: Coat and Skirt are drafts. Hale's connection is down when she adds a photo to Coat. Within
  45 seconds it reads "The server can't be reached", with "Try again" and "Remove". Her connection
  comes back. She presses neither, follows the links to the Desk and to Skirt, and adds a photo there.
  Then she opens Skirt's vote.
- Right answer: Skirt gets its photo, since the network is fine. Or else its screen shows that the
  photo is waiting, and "Open the vote" is disabled, as it is during any other upload.
- What it did: nothing at all happened on Skirt's screen, even after a minute. There was no photo,
  progress or message. The vote opened with a sketch. Adding the photo now means withdrawing the
  sample, which throws its votes away.
- Choosing a photo for Coat again did nothing either. If she opens the failed draft's vote without
  its photo, its "Try again" and "Remove" go too, and the tab takes no photo until it's reloaded.
- **It can also overwrite a newer photo.** With Skirt still a draft, Admin gave it a photo. Hale then
  pressed "Try again" on Coat, and her earlier choice for Skirt replaced Admin's, with no message.
- **A slow connection is enough.** At 40 KB/s, Coat's photo took about 45 seconds. Meanwhile she chose
  Skirt's and opened its vote, with only "Waiting for the server" on the screen. Coat got its photo,
  and Skirt opened without one.

### For the owner to decide
I saw each of these. No rule is broken by them.
- **An admin who leaves can keep a second account.** Hale, an admin, invites another address of hers
  as an admin called Deniz, and joins. Admin disables Hale. Deniz then disables Admin, and enables
  Hale. NOTES.md leaves people who have joined untouched, but People no longer shows who invited
  them, so Admin had nothing there to go by.
- **A quick change of mind can be dropped.** With replies taking a second, Yes, No and Yes pressed
  0.3 s apart leave a no. The buttons do show No, but nothing says that the last press didn't count.
- **An invitation that the mail relay refuses looks sent.** The page says "The invitation is on its
  way", and People goes on showing "Invited". Only the server's log has the refusal.
- **A name can copy the page's own words.** A colleague can be called "Ali (you)". Ali then reads
  "Ali (you)" on both sides of a verdict.
- **Verdicts forgets its sort order and page** when someone opens a sample and presses Back.

### What I tried that held
- Photos: a file that isn't a picture, 1 by 9,000 pixels, 108 megapixels, and a server that was down.
- A shared browser: signing out in another tab with a reason half typed, and a colleague signing in.
  Nine windows at once. Changing sides with a reason unsaved, there and from another device.
- Two buyers on one draft and on one sample's sales. A target changed under "Open the vote?". Back
  under "Close the vote?". Double clicks. A ranking saved during an outage, and again after it.
- A new collection's ticks after a reload and after its drafts changed. A refused close with 60 long
  names. Ten ways to write a price in Turkish, of which none was misread.
- 70 verdicts against a model: each "Weight after" over three pages, and both track records. Sorting
  by Ç, I, İ, Ö and Ş. Names with braces, tags and emoji. Eight screens at 320 pixels.
- Plain HTTP under a local name, with a mail relay that was down until after a restart. A second
  server on the same data is refused, and a restart doesn't enable a disabled ADMIN_EMAIL.
- A data file cut short. The server warns in its log, and starts with the changes before the cut.
  It won't start if that file is empty.

`stet release` passed. I couldn't try its `--verify`, the Dockerfile or out/backup, since their tools
aren't installed here.

## 2027-01-09, at a628e1d
I read the server and the page, and ran the built program, mostly through Chromium. I found two bugs.

### Bugs, worst first
**1. Saving a collection can take out a draft that another buyer added, with no warning.**
- Input: Summer is in preparation, with Dress and Coat. Hale presses Edit on it, and changes nothing
  yet. Her tab goes offline, or the browser puts it to sleep. Admin makes a draft called Skirt, and
  adds it to Summer. Hale's tab comes back. She changes Places to 3, and presses "Save collection".
- Right answer: Summer has Dress, Coat and Skirt, or else Hale is asked. She never touched the
  drafts, and Admin's change was saved. With her tab connected throughout, Skirt stays.
- What it did: Skirt appeared unticked, the save went through with no message, and Summer had only
  Dress and Coat. Skirt was a loose draft again. If nobody notices before the votes open, it can't
  join them.
- It also happened when the server restarted meanwhile, and when the draft was moved in from another
  collection. If Hale had begun typing first, she was asked "Keep mine" or "Use theirs" about a list
  that she hadn't changed. A scene shows it too, with `tab.set_network(:offline)` and then `:ok`.

**2. A team member can take a colleague's name by adding a character that can't be seen.**
- Input: someone is called "Ali Kaya". Other members rename themselves to these, and all vote on one
  sample, which is then closed:
  - "Ali Kaya" followed by U+2800, U+FFFC or U+FFF9, each of which is drawn as nothing
  - "Ali Ka", a hair space (U+200A) and "ya"
  - U+202E (right-to-left override) followed by "ayaK ilA"
- Right answer: each is refused with "Someone else has that name". NOTES.md's rule is that "spacing"
  and "invisible characters" don't make a name different. None uses another alphabet, which is the
  exception that README.md gives.
- What it did: all five were accepted. The verdict shows "Ali Kaya" once under "Said yes" and five
  times under "Said no", and keeps those names for good. "AliKaya" was accepted too.

### For the owner to decide
I saw each of these. All but the first are named in README.md or NOTES.md.
- **Unsaved decisions on a closed collection are easily lost.** Choose "In production" and "Not made"
  in two rows, click a sample's name to read its reasons, and return by "Collection: Summer". Both
  read "Not decided" again, with no warning. After one save, the browser's Back loses them too.
  Typed figures come back, unless a row already had sales or there's been a save. Then a notice only
  quotes them, as "200 60", without their samples. No rule covers this, but it can be 60 rows of work.
- **Lookalike letters.** "Аli Kaya" with a Cyrillic А is accepted, and reads as Ali's own name.
- **Old verdicts follow today's names.** On the first release's data, Ali and Can swapped names. Their
  old verdict then showed each on the other's side, with no sign of a change.
- **Old invitations.** One with no saved sender is still waiting after an upgrade, whoever sent it.
- **Who has voted can be told.** The turnout rises on everyone's screen as each vote is cast, and the
  server's log has the voter's id and the time.

### What I tried that held
- A stranger, a team member, and someone disabled or demoted with a tab open, on drafts, photos,
  sales, roles and tries. Eight requests to try one sample again at once. A kill and a restart.
- Two buyers on one ranking: rows changed while untouched, while focused, and after leaving or
  reloading. Following a try's link with the sales form open. A reason being typed at the close.
- "1.200", "2.000" and "1299,9" in Turkish forms, searching with İ and ı, the longest names on a
  phone, and ADMIN_EMAIL set to a member's or a guest's address.
- A real photo, shrunk, copied by "Try again", replaced on the draft and still there after a restart.
  It's drawn properly in Chromium.
- 1,260 verdicts with 50 voters, and 50 tabs open while everyone votes. A press took 0.3 s at most.
  A collection of 60 kept its order through a withdrawal.
