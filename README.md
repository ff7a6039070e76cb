# Two Friends Thought So

A matchmaking circle for adults. Singles write a short profile and choose friends as their matchmakers, who browse and suggest couples in secret. When a matchmaker from each side has suggested the same two people, both get the introduction and the two reasons. If both say yes, they get each other's contact details. Either can end it for good, and one who hasn't answered after a week is mailed one reminder. Any member can privately rule out another, and a single can make the genders and ages that they seek firm. The host lets people in, and sees only how many introductions have been made.

    ADMIN_EMAIL=you@example.com ADMIN_PASSWORD=… stet run --watch

That serves it at http://127.0.0.1:8081 with you as the host, and prints any mail in place of sending it. It needs Node 22.15 or later. Others ask to join there, and you let them in under People. An introduction takes four members: two singles and two matchmakers.

NOTES.md has the rules. In the code, start at src/state.stet, whose parts hold those rules, who may see what, and the matching. The page starts in site/src/app.stet.

## What's proved
These rules go by account, except where they speak of an address. A *card* is a profile as others see it, a *board* is the cards that a matchmaker browses for a friend, and a single is *looking* unless they're on a break or removed.

`stet prove` shows that no mutation can break these, and the server checks them again at every save:
- A couple is only introduced when two different members, one chosen by each single, have both suggested them, and neither single has ruled out either of those two. The saved reasons are theirs.
- Nobody is introduced while either of the two has ruled out the other, or doesn't fit the other's firm wishes at that moment.
- Only its owner changes a list of people ruled out, and they can only add another member. The one exception is that an entry may pass from someone who is out of the circle to the next member at their recorded address.
- Nobody has a matchmaker whom they've ruled out, or an introduction to such a person that hasn't ended. For an entry that passes to a new member, that rests on a check at each call. A new release also checks this of the rows that it starts on.
- A new suggestion only counts for a single who had chosen its author when it was made, and rewording doesn't change that.
- A couple is introduced at most once. Only a single gives their own answer, and it never changes, so a no is for good.
- An introduction is only recorded as ended by one of the two, or after one of them has been removed, and that record stays.
- A reminder is only recorded as sent if the introduction is at least a week old and hasn't ended, that single hasn't answered it, and none is recorded already.
- Only a matchmaker of one of the two suggests a couple, never with themselves in it, and nobody else changes that suggestion.
- Only its owner changes a profile or chooses matchmakers, and the date of birth that they give makes them 18 or older.
- Only a host lets someone in or removes them, and a host never becomes a member.
- Every single and matchmaker was let in, and none is a host. Only a single has matchmakers. A new release also checks these of the rows that it starts on. That only hosts' accounts are given a host's powers is only tested.

It shows that the app does its job. These aren't checked again at run time:
- A couple is due when two matchmakers agree, both singles are looking, and no ruling out or firm wish is in the way. Whatever anyone does that makes a couple due introduces them at once. A birthday can make them due too, so a daily search introduces everyone who is. When that search runs is only tested.
- Neither that search nor editing a profile changes an introduction that's been made.
- A choice of matchmaker, a suggestion, an answer, an ending, a ruling out or a lifting is accepted just when the rules allow it, and is saved as it was given. That's proved of src/changes.stet, and passing each request on to it is only tested.
- Withdrawing an invitation records its address. The next member who is invited or let in there takes the place of the recorded account on every list, and no change leaves an entry behind. It's only tested that the right address and account are recorded and looked up, and that an address's capitals make no difference.
- Choosing someone who has ruled me out queues no mail about it. That a lifting sends none later is only tested.
- I'm sent all of my introductions, each once, and nobody else's. Each has the two reasons the right way round, and says truly how things stand. It has the other's contact details just when we've both said yes and it hasn't ended.
- Once either of us has ended our introduction, deleted their profile or been removed, no change brings it back. It can't be answered, and gives no card, photo or contact details. A no that I knew of still shows. Nobody else can end it, except by removing one of us.
- I'm reminded at most once, after a week, of an open introduction that I haven't answered. Only the record of that is proved: a reminder is recorded just when one is owed, and the sender only erases it if the mail relay didn't take the mail. It's only tested that the mail follows the record, that nothing else erases it, and that the mail goes on time and to the right address.
- A reminder names nobody. It has one fixed sentence and the site's link.
- I can browse for a friend just when they've chosen me and are looking. My friends and their boards show no card of anyone who is on a break, has been removed or has ruled me out.
- If someone has ruled me out, my introductions have no card or contact details of theirs, and their photo is refused.
- My list of suggestions has only my own, and my list of people ruled out has just those whom I've ruled out.
- A photo goes to just its owner, a matchmaker who could browse their profile, and a single who has been introduced to them and doesn't know it to be over. That's proved of picking the file, and sending it is only tested.

All the rules above go by what's saved. **It's only tested that these get saved:** a profile as it was written, with its firm wishes; a break; deleting a profile; removing a member; dismissing a matchmaker; stepping down; and withdrawing a suggestion. It's also only tested that a card has the words of the right profile.

It shows that secrets are kept: a call gets the same reply or refusal in any two circles that differ only in a secret (src/secrets.stet and src/host_secrets.stet):
- Nothing that I can look up, including photos, depends on anyone else's suggestions or introductions, on whom else a single has chosen, or on a date of birth beyond the age that it gives.
- Nor does it depend on who gave the reasons for my introductions, on the other's answer until I've said yes, or on their contact details until we both have.
- Nor does it depend on anyone else's list of people ruled out, except that someone who has ruled me out looks as if they were on a break.
- The same goes for the replies to suggesting, rewording, withdrawing, choosing, editing a profile, ruling out, lifting and answering. Apart from answering, none of those makes a secret show later in my browsing or my list of suggestions. Saying no never shows me the other's answer.
- Whether a reminder of mine may go doesn't depend on the other's answer. So I'm reminded even if they've said no. That it's queued and sent alike is only tested.
- Ending an introduction shows neither of the two an answer that they didn't know. It changes nothing that any other member or the host can look up.
- Someone whom I rule out sees just what they would if I'd dismissed them, ended our introduction and taken a break. Other members and the host see no change. Lifting it shows those others nothing but any introductions that it makes.
- The host's count is the number of introductions. Their list of people doesn't depend on any profile, choice, ruling out, suggestion or introduction, and nor does the result of inviting, letting in or removing. That's proved of the five functions by which src/people.stet reaches the tables, and the rest of that file is only tested.
- A host, or someone who is waiting or removed, can look up nothing of a member's but their own account, gets no photo, and is refused any action of a member's that names another person. The refusal says nothing of the circle.

Those proofs list their calls by hand, so a new call isn't covered until it's added. They leave out the replies to creating or deleting a profile, changing a photo or a name, taking or ending a break, dismissing and stepping down. It's only tested that a member who isn't a matchmaker can't tell who is single. They say nothing of timing, of any mail but reminders, of which accounts have had the same address, or of an action that would copy its own caller's secret to where others may read it. NOTES.md has what can be guessed from what people are meant to see.

All the proofs take Stet's store, accounts and mail library on trust, and say nothing of a call that panics.

## What's only tested
Everything else, by `stet test --scripts`. That includes the page, the rest of the mail, its daily limit and its waiting for the relay, telling names apart and searching for them, withdrawing a removed host's invitations, telling a matchmaker that they were chosen late, that a board leaves nobody out, "Fits what both seek" and the warnings of a clash, that a list of people ruled out outlasts its owner's break or deleted profile, the hour at which a birthday counts, which two reasons are given when there are more, and that my list has all of my suggestions.
- src/model.tests has five members choose, suggest, reword, answer, end introductions, rule out, lift, change their wishes, grow older, rest, leave and come back at random. After each step it compares a plain model of the brief with their introductions, reasons, stages, contact details and suggestions, with some of their boards and lists, and with the host's count. It counts their reminders each day, and again a week after the last step, when most fall due.
- src/birthdays.tests has a birthday bring an introduction, which the model's runs don't reach. It also stops the server over one, and moves the clock.
- src/reminder_mail.tests has reminders meet restarts, crashes, a failing relay, an answer that comes while one is being sent, and a store that was saved before there were any.
- src/outages.tests leaves every kind of news and a reminder waiting through random failures of the relay and the server, of up to 400 days each, and has the relay refuse them.
- src/reinviting.tests has people invited, uninvited, let in and ruled out at random, and compares each list with a model that goes by address.
- src/matching.tests has the search for due couples grow no faster than the suggestions.
- src/access.tests plays scenes that differ in one secret on the whole server, and compares what outsiders are sent, including photos. The secrets are an email address, a suggestion, an answer, an ending, private details, who is single, which couple was introduced, whom a single chose, whom they ruled out, and that an entry followed an address. It doesn't try every write in every scene, and the gate lists those that it leaves out.

## What it doesn't stop
These secrets are kept from the app's users. Whoever runs the machine can read its data, and its log says who made each kind of call. **So have someone other than the host run the machine.**

A ruling out follows an address when an invitation is withdrawn, but another address is another person, who has to be ruled out again. So is the next member at an address whose invitation was withdrawn before the app did this.

Someone who is ruled out can guess it by comparing boards with a friend, and an introduction that follows a lifting hints at who had a part in it.

A new name is refused if one of its words mixes Latin letters with Greek or Cyrillic ones. Other look-alikes still pass, such as a word that's all in Cyrillic, a letter from another alphabet, or a capital I for a small l. NOTES.md has the other known limits.

## Stet's parts
The page uses the look, data_table, zoomable's cropper, uploads, icons, avatar, dialog, toasts, menus, combobox, drafts and relative_time. It leaves out tabs, since each section is a screen with its own address, and the upload queue, since there's only one small photo. Profiles are cards and not a data_table, since they're prose to read.

## Putting it online
Stet's pages are experimental. After changing a saved type, run `stet accept`.

For a hosting service, run `stet release --verify --target x86_64-linux-gnu` and then `stet deploy docker`, which adds a Dockerfile and out/backup. Ship everything in out/, and give it these settings. `stet doc DEPLOY BACKUPS` has the rest.
- HOST=0.0.0.0 serves other machines, and PORT is 8080 by default. HOSTS lists the names that people call it by, separated by commas, such as notes.example.com or a router's nas.lan or nas.fritz.box. The server refuses any other, apart from an address or a local name such as localhost.
- STET_BEHIND_PROXY=https says that a proxy in front of it handles TLS. With no proxy, as on a local network, set it to `none`. Passwords and cookies then travel unencrypted.
- DATA is the folder that it saves in, which has to be on a disk that lasts. After the first start, set DATA_THERE=1, so that it won't start empty if that disk is missing. Back it up with `out/backup --from FOLDER --to NEW_FOLDER`, and never with cp.
- ADMIN_EMAIL and ADMIN_PASSWORD add the host. Without them the server starts, but nobody can be let in. Use an address that's yours, since its mail can reset the password. A host can invite other hosts, and any of them can remove the rest. If no host can sign in, a new address adds another.
- SMTP is the mail relay's HOST:PORT, and SMTP_LOGIN is user:password@HOST if it needs a login. MAIL_FROM is the sender's address, and SITE_URL is where a mail's links lead.
