# Two Friends Thought So

A matchmaking circle for adults. Singles write a short profile and choose friends as their matchmakers, who browse and suggest couples in secret. When a matchmaker from each side has suggested the same two people, both get the introduction and the two reasons. If both say yes, they get each other's contact details. The host lets people in, and sees only how many introductions have been made.

    ADMIN_EMAIL=you@example.com ADMIN_PASSWORD=… stet run --watch

That serves it at http://127.0.0.1:8081 with you as the host, and prints any mail in place of sending it. It needs Node 22.15 or later. Others ask to join there, and you let them in under People. An introduction takes four members: two singles and two matchmakers.

NOTES.md has the rules. In the code, start at src/state.stet, whose parts hold those rules, who may see what, and the matching. The page starts in site/src/app.stet.

## What's proved
`stet prove` shows that no mutation can break these, and the server checks them again at every save:
- A couple is only introduced when two different members, one chosen by each single, have both suggested them. The saved reasons are theirs.
- A couple is introduced at most once. Only a single gives their own answer, and it never changes, so a no is for good.
- Only a matchmaker of one of the two suggests a couple, never with themselves in it, and nobody else changes that suggestion.
- Only its owner changes a profile or chooses matchmakers, and the date of birth that they give makes them 18 or older.
- Only a host lets someone in or removes them, and a host never becomes a member.

It also shows that:
- The search of one couple's suggestions never misses two matchmakers who agree. That it's run at each moment when it should be is only tested.
- What a matchmaker browses doesn't depend on anyone else's suggestions. Neither that nor their list of suggestions depends on any introduction or answer.
- The function that shows me an introduction gives nothing of the other's answer until I've said yes, and no contact details until we both have. That it's handed my introductions, the right way round, is only tested.

The proofs take Stet's store and accounts on trust.

## What's only tested
Everything else, by `stet test --scripts`, including the page, the mail and who may read a profile or a photo.
- src/model.tests has five members act at random, and compares their introductions with a plain model of the brief.
- src/access.tests plays scenes with a secret and without it, and compares what outsiders are sent. That's what covers the host's view, and that a matchmaker's own list and saves give away nobody else's suggestion. It doesn't try every write in every scene, and never a photo's upload.

These secrets are kept from the app's users. Whoever runs the machine can read its data, and its log says who made each kind of call.

## Stet's parts
The page uses the look, data_table, zoomable's cropper, uploads, icons, avatar, dialog, toasts, menus, combobox and relative_time. It leaves out tabs, since each section is a screen with its own address, and the upload queue, since there's only one small photo. Profiles are cards and not a data_table, since they're prose to read.

## Putting it online
Stet's pages are experimental. After changing a saved type, run `stet accept`.

For a hosting service, run `stet release --verify --target x86_64-linux-gnu` and then `stet deploy docker`, which adds a Dockerfile and out/backup. Ship everything in out/, and give it these settings. `stet doc DEPLOY BACKUPS` has the rest.
- HOST=0.0.0.0 serves other machines, and PORT is 8080 by default. HOSTS lists the names that people call it by, separated by commas, such as notes.example.com or a router's nas.lan or nas.fritz.box. The server refuses any other, apart from an address or a local name such as localhost.
- STET_BEHIND_PROXY=https says that a proxy in front of it handles TLS. With no proxy, as on a local network, set it to `none`. Passwords and cookies then travel unencrypted.
- DATA is the folder that it saves in, which has to be on a disk that lasts. After the first start, set DATA_THERE=1, so that it won't start empty if that disk is missing. Back it up with `out/backup --from FOLDER --to NEW_FOLDER`, and never with cp.
- ADMIN_EMAIL and ADMIN_PASSWORD add the host. Without them the server starts, but nobody can be let in. Use an address that's yours, since its mail can reset the password. A host can invite other hosts, and any of them can remove the rest. If no host can sign in, a new address adds another.
- SMTP is the mail relay's HOST:PORT, and SMTP_LOGIN is user:password@HOST if it needs a login. MAIL_FROM is the sender's address, and SITE_URL is where a mail's links lead.
