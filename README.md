# Two Friends Thought So

This is a web app for a matchmaking circle of adults. Singles write a short profile and choose friends as their matchmakers, who browse the profiles and suggest couples in secret. When a matchmaker from each side has suggested the same two people, both get an introduction with the two reasons. If both say yes, they get each other's contact details. A host lets people in, and sees only how many introductions have been made.

Either single can end an introduction, and one who hasn't answered after a week is mailed a reminder. Any member can privately rule out another, and a single can make the genders and ages that they seek firm. NOTES.md has all the rules and the known limits, and AGENTS.md says how to work on the code.

## Trying it
You need Stet, and Node 22.15 or later. In this folder, start the server on a new, empty folder of data:

    DATA=$(mktemp -d) ADMIN_EMAIL=host@example.com ADMIN_PASSWORD=just-for-trying stet run

When it prints `ready 8080`, open http://127.0.0.1:8080. It sends no mail, but prints each one in that terminal. A code to join looks like this, after the time on each line:

    mail: not sent, to "ann@example.com": "Your code to join Two Friends Thought So"
    mail:   wvfr-68z3-ddzz

An introduction takes two singles and two matchmakers, so you'll play Ann, Bo, Fay and Gus, as well as the host. Give them all the password `just-for-trying`. To become someone else, choose **Sign out** from the menu at the top right, and sign in as them.

1. **Join as Ann.** Press **Ask to join**. Enter `ann@example.com`, the name `Ann` and the password, tick **I'm 18 or older**, and press **Join**. Copy her code from the terminal into **Code**, and press **Join** again. Then do the same for Bo, Fay and Gus, at `bo@example.com`, `fay@example.com` and `gus@example.com`.
2. **Let them in.** Sign in as `host@example.com`, open **People**, and press **Let in** beside each of the four.
3. **Make Ann a single.** As Ann, open **My profile**. Say that she's a woman in `Leith` who would like to meet men, and write a line under **About you**. Give January 1, 1990 as her date of birth and `555 0100` as how to reach her, and press **Create my profile**. Then open **My matchmakers**, type `Fay`, and press **Choose**.
4. **Make Bo a single.** Do the same as Bo, a man who would like to meet women and is reached on `555 0101`. He chooses `Gus`.
5. **Suggest them from both sides.** As Fay, open **Matchmaking**, and press **Browse for Ann** and then **Suggest Bo**. Write a reason, and press **Suggest them**. As Gus, browse for Bo and suggest Ann. The terminal now shows "Two friends think you should meet someone", for each of the two.
6. **Say yes twice.** As Ann, you see Bo's profile and both reasons under **Introductions**. Press **Yes, I would** and then **Say yes**. Do the same as Bo, who then reads "You both said yes!" and "How to reach Ann: 555 0100".

Press Ctrl-C to stop the server. To keep a circle from one start to the next, leave out `DATA`, and it's saved in data/.

## What's proved
`stet prove` shows that these hold for every input. They go by what's saved, and take each account for one person. A *card* is a profile as others see it.

**Introductions**
- A couple is only introduced when two different members have suggested them, one chosen by each single, and the saved reasons are the ones that those two gave. A new suggestion only counts for a single who had already chosen its author.
- Nobody is introduced during a break, against a firm wish, or while either single has ruled out the other or one of those two matchmakers.
- Any change that clears the way for a couple introduces them at once, and the search for birthdays misses nobody.
- A couple is introduced at most once. Only a single gives their own answer, and it never changes.
- Only one of the two, or the removal of one, ends an introduction. It then never comes back, can't be answered, and shows no card or contact details.
- A single is sent all their introductions and nobody else's. Each says truly how things stand, and has the other's contact details just when both have said yes and it hasn't ended.
- A reminder is recorded just for a single who has left an open introduction unanswered for a week, and has no such record yet. Its text names nobody.

**Who may do what**
- Only a host lets someone in or removes them, and a host is never a single or a matchmaker.
- Only its owner changes a profile or chooses matchmakers, and the date of birth that they give makes them 18 or older.
- Only a matchmaker of one of the two suggests a couple, never with themselves in it, and nobody else changes that suggestion.
- Choosing, suggesting, answering, ending, ruling out and lifting are each accepted just when the rules allow, and saved as they were given.
- A matchmaker can browse just for a friend who chose them, and is shown no card of anyone who is on a break, is removed or has ruled them out. A photo goes to just its owner, such a matchmaker, and a single whose introduction shows that card.

**Ruling out**
- Only its owner changes a list, except that an entry passes from an uninvited account to the next member at its recorded address. No change leaves such an entry behind.
- Nobody has a matchmaker or an open introduction that they've ruled out. For an entry that passes on, that's checked on every call.
- Someone who is ruled out sees just what a break, a dismissal and an ending would show them, and their choosing that person queues no mail about it.

**Secrets**
- Nothing that a member can look up depends on others' suggestions, introductions or lists, on whom else a single has chosen, or on a date of birth beyond the age. They do see their own introductions, and someone who has ruled them out seems to be on a break.
- Nothing that they can look up depends on who gave an introduction's reasons, on the other's answer until they've said yes themselves, or on contact details until both have. Whether a reminder may go doesn't depend on the other's answer either.
- The replies to choosing, suggesting, rewording, withdrawing, editing a profile, answering, ending, ruling out and lifting keep those secrets too. An ending or a ruling out shows other members and the host nothing, and a lifting shows them only the introductions that it makes.
- A host's count is the number of introductions. Their list of people, and the replies to inviting, letting in and removing, don't depend on the matchmaking at all.
- A host, or someone who is waiting or removed, is refused each of a member's lookups but their own account, and each action that names another person.

The proofs take Stet's store, accounts and mail library on trust, and say nothing of a call that panics. Those of secrets list their calls by hand, so a new call isn't covered until it's added. They say nothing of timing, of other mail than reminders, of which accounts have shared an address, or of an action that would publish its own caller's secret.

## What's only tested
`stet test --scripts` tests the rest, which includes these gaps around the proofs:
- **The way in and out.** It's only tested that each request is passed on to the proved function in src/changes.stet, that the photo that's picked is the one sent, and that only hosts' accounts have a host's powers. Of src/people.stet, only its calls into the tables are proved.
- **That some changes are saved.** These are a profile as it was written, a break, a deleted profile, a removal, a dismissal, stepping down, and rewording or withdrawing a suggestion. So is that a list outlasts its owner's break or deleted profile.
- **Some replies' secrecy.** These are the replies to creating or deleting a profile, changing a photo or a name, taking or ending a break, dismissing and stepping down. So is that only matchmakers can tell who is single.
- **What's shown.** This is the whole page, that a card has the right profile's words, that a board or a list of suggestions leaves nothing out, "Fits what both seek", the warnings of a clash or a late choice, and which two reasons are given when there are more.
- **Mail.** It's only tested that a reminder follows its record, so that it goes once, on time, to the right address and whatever the other has answered. The same goes for all other mail, its daily limit, and its waiting for the relay.
- **Birthdays.** This is the hour at which one counts, and when the search for them runs.
- **Names and invitations.** This is telling names apart, searching for them, withdrawing a removed host's invitations, and recording and looking up the right address and account for an entry.

Most tests are scenes, which run the real server on a simulated network, disk and clock. src/model.tests and src/reinviting.tests compare it with plain models on random steps, and src/outages.tests has the relay and the server fail. src/access.tests plays scenes that differ in one secret, and compares what outsiders are sent. It doesn't try every write in every scene, and its output lists those that it leaves out.

## Stet's parts
The page uses the look, data_table, zoomable's cropper, uploads, icons, avatar, dialog, toasts, menus, combobox, drafts and relative_time. It leaves out tabs, since each section is a screen with its own address, and the upload queue, since there's only one small photo. Profiles are cards and not a data_table, since they're prose to read.

## Putting it online
**Have someone other than the host run the machine,** for a reason that's first among the known limits in NOTES.md. Stet's pages are experimental. After changing a saved type, run `stet accept`.

For a hosting service, run `stet release --verify --target x86_64-linux-gnu` and then `stet deploy docker`, which adds a Dockerfile and out/backup. Ship everything in out/, and give it these settings. `stet doc DEPLOY BACKUPS` has the rest.
- HOST=0.0.0.0 serves other machines, and PORT is 8080 by default. HOSTS lists the names that people call it by, separated by commas, such as notes.example.com or a router's nas.lan or nas.fritz.box. The server refuses any other, apart from an address or a local name such as localhost.
- STET_BEHIND_PROXY=https says that a proxy in front of it handles TLS. With no proxy, as on a local network, set it to `none`. Passwords and cookies then travel unencrypted.
- DATA is the folder that it saves in, which has to be on a disk that lasts. After the first start, set DATA_THERE=1, so that it won't start empty if that disk is missing. Back it up with `out/backup --from FOLDER --to NEW_FOLDER`, and never with cp.
- ADMIN_EMAIL and ADMIN_PASSWORD add the host. Without them the server starts, but nobody can be let in. Use an address that's yours, since its mail can reset the password. A host can invite other hosts, and any of them can remove the rest. If no host can sign in, a new address adds another.
- SMTP is the mail relay's HOST:PORT, and SMTP_LOGIN is user:password@HOST if it needs a login. MAIL_FROM is the sender's address, and SITE_URL is where a mail's links lead.
