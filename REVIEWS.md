# Reviews

## 2027-01-09, at a628e1d
I read the server and the page, and ran the built program, mostly through Chromium. I found two bugs.

### Bugs, worst first
**1. Saving a collection can take out a draft that another buyer added, with no warning.**
- Input: Summer is in preparation, with Dress and Coat. Hale presses Edit on it, and changes nothing
  yet. Her tab goes offline, or the browser puts it to sleep. Admin makes a draft called Skirt, and
  adds it to Summer. Hale's tab comes back. She changes Places to 3, and presses "Save collection".
- Right answer: Summer has Dress, Coat and Skirt, or else Hale is asked. She never touched the
  drafts, and Admin's change was saved. With her tab connected throughout, Skirt stays.
- What it did: Skirt appeared unticked, the save went through with no message, and Summer had only
  Dress and Coat. Skirt was a loose draft again. If nobody notices before the votes open, it can't
  join them.
- It also happened when the server restarted meanwhile, and when the draft was moved in from another
  collection. If Hale had begun typing first, she was asked "Keep mine" or "Use theirs" about a list
  that she hadn't changed. A scene shows it too, with `tab.set_network(:offline)` and then `:ok`.

**2. A team member can take a colleague's name by adding a character that can't be seen.**
- Input: someone is called "Ali Kaya". Other members rename themselves to these, and all vote on one
  sample, which is then closed:
  - "Ali Kaya" followed by U+2800, U+FFFC or U+FFF9, each of which is drawn as nothing
  - "Ali Ka", a hair space (U+200A) and "ya"
  - U+202E (right-to-left override) followed by "ayaK ilA"
- Right answer: each is refused with "Someone else has that name". NOTES.md's rule is that "spacing"
  and "invisible characters" don't make a name different. None uses another alphabet, which is the
  exception that README.md gives.
- What it did: all five were accepted. The verdict shows "Ali Kaya" once under "Said yes" and five
  times under "Said no", and keeps those names for good. "AliKaya" was accepted too.

### For the owner to decide
I saw each of these. All but the first are named in README.md or NOTES.md.
- **Unsaved decisions on a closed collection are easily lost.** Choose "In production" and "Not made"
  in two rows, click a sample's name to read its reasons, and return by "Collection: Summer". Both
  read "Not decided" again, with no warning. After one save, the browser's Back loses them too.
  Typed figures come back, unless a row already had sales or there's been a save. Then a notice only
  quotes them, as "200 60", without their samples. No rule covers this, but it can be 60 rows of work.
- **Lookalike letters.** "Аli Kaya" with a Cyrillic А is accepted, and reads as Ali's own name.
- **Old verdicts follow today's names.** On the first release's data, Ali and Can swapped names. Their
  old verdict then showed each on the other's side, with no sign of a change.
- **Old invitations.** One with no saved sender is still waiting after an upgrade, whoever sent it.
- **Who has voted can be told.** The turnout rises on everyone's screen as each vote is cast, and the
  server's log has the voter's id and the time.

### What I tried that held
- A stranger, a team member, and someone disabled or demoted with a tab open, on drafts, photos,
  sales, roles and tries. Eight requests to try one sample again at once. A kill and a restart.
- Two buyers on one ranking: rows changed while untouched, while focused, and after leaving or
  reloading. Following a try's link with the sales form open. A reason being typed at the close.
- "1.200", "2.000" and "1299,9" in Turkish forms, searching with İ and ı, the longest names on a
  phone, and ADMIN_EMAIL set to a member's or a guest's address.
- A real photo, shrunk, copied by "Try again", replaced on the draft and still there after a restart.
  It's drawn properly in Chromium.
- 1,260 verdicts with 50 voters, and 50 tabs open while everyone votes. A press took 0.3 s at most.
  A collection of 60 kept its order through a withdrawal.
