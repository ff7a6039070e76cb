# Reviews

## 2027-01-08, at 56a76ae
Two small bugs. I found no leak of a suggestion, an answer or a list, and no wrong introduction or repeated reminder.

### What I tried
- **The built server,** with a local relay: 150 singles, and 16 callers at once suggesting and answering. It made just the 11,025 introductions that were due and sent the right number of each mail. The screens' queries took under 10 ms, and everyone's introductions were the same after a `kill -9`.
- **Secrets on the wire:** whether a reply's headers or the live-update poll tell a matchmaker that their suggestion made an introduction. They don't.
- **Reminders, in scenes:** a relay that's down, stalls, hangs up or answers 421, 450, 451, 452, 535, 550 or 554; a 451 that comes late or during a shutdown; long stops; and mail settings that are wrong for 12 days.
- **The page, in scenes:** the edges of ages, birth dates, interests and names; lost replies; an edit on two devices; an ending while a dialog is open; and a draft when someone else signs in. Also two hosts removing each other at once.
- **Photos, in Chromium:** wide, rotated, transparent and unreadable ones, and a stranger's request for one.

### Bugs
1. **A few seconds without the relay, on each side of a long stop, lose a reminder for good.**
   - Input, in a scene: Ann and Bo are introduced on March 1 at 10:00, and neither answers. On March 8 the relay goes down at 09:59:59, and the server is killed at 10:00:01. It's started four days later, and the relay comes up 5 seconds after it, as it might when one machine runs both.
   - Right answer: each is reminded once. The ticket says that if the server is off, a reminder "goes within a day of the next start". NOTES.md promises three days of tries, and only allows for losing one that may have gone.
   - What it did: neither was reminded, even after three more days and another restart. The log says "gave up on … in reminders after 2 tries". With a one-day stop, or with the relay up first, both are reminded.
   - The same kind of stop, just after an introduction is made, loses "Two friends think you should meet someone".
2. **A photo's transparent background is saved as black.**
   - Input, in Chromium: under My profile, add a PNG with a transparent background, such as a cut-out portrait, and press "Use this photo".
   - Right answer: the photo looks as it did in the cropper, where the background is white.
   - What it did: it saved the photo on solid black, with no warning.

### For the owner to decide
I saw each of these. They follow from NOTES.md or README.md, but could hurt someone.
1. **Inviting someone again undoes a ruling out.** Rex is invited, and Ann rules him out before he accepts. A week later his link has expired, and the host is told to uninvite him and start again. With the same name and address he then gets a new account, and was introduced to Ann and sent her card. Her list shows "Rex" as "No longer in the circle". Should an entry follow the address?
2. **Nobody can rule out or dismiss someone who has been removed.** While Fay is out, Ann can't rule her out, and doesn't see her among her matchmakers. The moment that Fay is let back in, she could browse for Ann again, and her old suggestion made an introduction. Ann is told of no return. Should a single be able to act first?
3. **Someone whom I've ruled out can keep choosing me.** Ann rules out Bo. Each time that he chooses her as his matchmaker, his profile appears on her Matchmaking screen, and she's mailed, up to once a day. Stepping down doesn't stop it. Refusing him would tell him, but should she be shown it or mailed?
4. **A member can take a name that others trust.** Gus renamed himself "Zoe Park" while the real Zoe was waiting to be let in, and Ann was offered him as a matchmaker under that name. "Ꭺnn", with a Cherokee letter, was also accepted beside "Ann". Should the host approve a new name?
5. **Someone who has been declined is still reminded.** Ann says no, and Bo is mailed a week later, which the ticket asks not to do. It's the open question in NOTES.md. I agree that sparing him would give her answer away.
6. **A relay that's down for four days loses the reminders that fell due on the first,** and so does a single 550. Only the log says so.
7. **Declining and ending don't hide a profile.** After Ann had done both, Bo still saw her card as Cy's matchmaker. Only ruling him out or a break stops that.
8. **A host who invites two addresses of their own can browse every profile,** though the profile screen tells singles that "The host can't".

## 2027-01-08, a second look, at 7a6da86
One small bug. I found no leak, wrong introduction or loss of saved data. The code is as it was for the review above, and I didn't retry its findings.

### What I tried
- **A release build, on stores that 12d828b and e63ccaf saved,** with answers, removals, deleted profiles, a photo and an open invitation. All came through. A tab left open over the upgrade couldn't overwrite firm wishes, and going back to the old build was refused. So were a store cut short and a second server on the same folder.
- **Accounts:** joining or inviting with an address that's taken, invited, removed or oddly spelled, and an ADMIN_EMAIL that's a member's.
- **The page, in Chromium:** picking people with odd names, Back after signing out, a session that ends under a dialog, a new introduction that arrives while another is being answered, markup in a profile, and a zoomed crop of a tall photo. A board of 599 cards and a list of 2,380 suggestions each loaded within 3 seconds.
- **Photos after a ruling out or a deletion:** the browser's cache, an ETag and a range request give nothing, and a deleted profile's file leaves the disk.
- **Timing:** a suggestion that makes an introduction took 3.75 ms and one that doesn't 3.66 ms (medians of 100), which is well inside the noise.
- **Jobs:** one address that's put off, refused or stalls doesn't hold up others' mail. Reminders and birthdays survive a full disk, and birthdays a restart at noon.
- **Not tried:** a backup and its restore, since this copy of Stet can't write out/backup.

### Bug
1. **Typing a member's name as it's shown can answer "Nobody by that name".**
   - Input, in Chromium: Bo saves his name as "Bo", two spaces, "Li". The page shows it as "Bo Li". Ann types `Bo Li` under Ruled out, or under My matchmakers.
   - Right answer: he's offered. Any member can be ruled out by name, and NOTES.md treats names that differ only in spacing as the same.
   - What it did: it said "Nobody by that name", so Ann could think that he isn't in the circle, and not rule him out. She does find him by one word, or by scrolling the whole list.
   - He can also hide on purpose. "𝐁𝐨 𝐋𝐢", in mathematical bold, is accepted as a name, and under Ruled out `Bo Li`, `Bo`, `Li` and `b` all fail to find it.

### For the owner to decide
I saw each of these, and none breaks a rule in NOTES.md.
1. **A single can still fish for an introduction, by choosing first.** Ann chooses Fay and Gus, and Cy chooses Gus, who isn't asked. Fay and Gus each suggest Ann and Cy, for Ann. They're introduced, and Cy reads Gus's reason as from "a friend of yours". Nothing stops Cy choosing every member, and then any two of Ann's matchmakers are enough. Should a matchmaker have to accept?
2. **A tap outside the dialog throws away a half-written reason,** when suggesting or rewording. Nothing asks first, and the dialog reopens without it. Should it be kept, as a profile's draft is?
3. **Someone who never accepted their invitation can be chosen.** Rex's link had expired when Ann chose him. She was told "You have 1 matchmaker" and to leave it to her friends, though he can't sign in. Should invitees be marked, or left out until they accept?
4. **A member can keep a removed one out by taking their name.** While Fay is removed, Gus renames himself "Fay", and the host can't let her back in. She can't sign in to change her name, and the host can't change either, short of removing Gus. Should a removed member's name be held?
5. **Suggestions outlast a deleted profile.** Fay suggests Ann and Bo. Ann deletes her profile, writes another and chooses Fay again. Once Gus suggests them, Bo is sent what Fay wrote about the old profile. Should deleting a profile drop them?
