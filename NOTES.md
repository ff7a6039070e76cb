# Notes

## Open questions
- **Is a 554 a refusal for good?** A relay gives it for spam, but also for a sending limit or a wrong setting, and the same goes for a 550 that isn't about the recipient's address. Such a mail is tried until it's three days old, so after a longer outage one such reply drops it. Waiting instead would mean trying a mail that's taken for spam every few minutes, for ever.

## Rules that must always hold

### Who may see and do what
- **A visitor** can ask to join. Until the host lets them in, they see nothing of the circle.
- **A member** sees the other members' names. They may be a single, a matchmaker, both or neither, and may rule out any other member.
- **A single** is a member with a profile. They choose their matchmakers, and see, answer and end their own introductions. Being single doesn't let them browse.
- **A matchmaker** is a member whom a single has chosen. They browse the profiles for that friend, suggest couples that the friend is half of, and see their own suggestions.
- **The host** lets people in and removes them, and sees how many introductions have been made. A host's account is never a single or a matchmaker.

### Introductions
1. I'm only introduced to someone when two different people have suggested us: one whom I chose, and one whom they chose. A friend of us both counts once, for either side.
2. As soon as that's so, neither of us is on a break and rule 11 allows it, we both get the introduction and the two reasons. If a birthday clears the way, that's within an hour, or within an hour of the server's next start.
3. I'm never introduced to the same person twice, so a couple that has been declined is never offered again. An introduction that has ended never comes back. Only one of its two singles, or the removal of one, ends it.
4. Only I can give my answer, and nobody can change it.
5. Nobody learns my answer unless they've said yes to me, or gets my contact details unless we both have. Ending an introduction shows neither of us an answer that we didn't know, and shows a matchmaker or the host nothing.

### Suggestions
6. Only a matchmaker of one of us can suggest us, and they have to give a reason. Nobody suggests themselves. A new suggestion never counts for me unless I had chosen its author when they made it.
7. No other matchmaker can see my suggestion, change it or tell that I made it. The couple see its reason if they're introduced, and nothing before.

### Profiles and people
8. Nobody under 18 has a profile.
9. Only I can change my profile or choose my matchmakers. Others see my age, and never my date of birth.
10. Only a host lets someone in or removes them.

### Ruling out, and wishes
11. I'm never introduced to someone while either of us has ruled out the other, or doesn't fit the other's firm wishes.
12. Someone whom I've ruled out is sent no card, photo or contact details of mine.
13. Only I can see or change my list. Someone on it sees only what a break, an ending and a dismissal would show them. Anyone else, including the host, sees only that an introduction is made or isn't.
14. Withdrawing an invitation never undoes my ruling out of the person at that address.
15. Someone whom I've ruled out can't have me mailed by choosing me, and can't tell.

### Reminders and other mail
16. I'm reminded of an introduction at most once, and not in its first week.
17. I'm never reminded of an introduction that I've answered, or that has ended.
18. A reminder names nobody.
19. No outage loses mail that's still waiting for the relay, or has me reminded twice.

## Other rules that a user would notice
- The host sees each account's name and email address, and not who is single.
- Singles aren't told who gave each reason, so each is from "a friend of yours" or "a friend of Sam's". A matchmaker may sign theirs.
- A matchmaker never learns what came of a suggestion. One of a couple who have already been introduced is taken like any other, and leads to nothing.
- Whoever asks to join has to say that they're 18 or older. The host vouches for anyone whom they invite.
- Removing a host withdraws each unaccepted invitation that they sent, of either role, and any whose sender wasn't saved. Letting them back in restores none.
- No two members share a name, whatever its capitals or spacing, and a new name with a hidden character, such as a line break or a tab, is refused. The host can't let in a namesake until one of the two has changed theirs.
- On joining, inviting and renaming, a name is refused if one word, between spaces, mixes Latin letters with Greek or Cyrillic ones. Saved names stay.
- Under Ruled out and My matchmakers, a search for a name ignores capitals, accents, spacing and typeface.
- A matchmaker isn't asked first, but can step down.
- A suggestion only counts for a side while its author is that single's matchmaker, and is in the circle. It counts again if they come back.
- Rewording a suggestion doesn't change whom it counts for. Someone who is chosen late is told, beside their suggestion, to withdraw it and suggest it again. One that was saved with no record of who had chosen its author counts for a late choice too.
- If more than two have suggested a couple, the two reasons are those of the earliest two suggestions that are enough. Rewording or withdrawing one doesn't change an introduction that's been made.
- A profile may give a youngest age, an oldest, both or neither. Each is a whole number from 18 to 120 and is included in the range, and the youngest can't be above the oldest. The card shows them.
- "Fits what both seek" goes by both people's genders and ranges, and a matchmaker can turn it off. Wishes do no more than that until their owner turns on "Only introduce me to people who fit", which starts off and shows on the card.
- A couple whose cards clash with a firm wish can still be suggested. The matchmaker is warned before sending it, and in their list unless it's on hold. The warning goes by the two cards alone, so it also shows for a couple who have already been introduced.
- A change of wishes or age never ends an introduction.
- Any member can rule out another, by name and after confirming, but not themselves, a host or anyone outside the circle. They can lift any entry, also after confirming. The list is in the account menu, and My profile links to it. Repeating either changes nothing, and nobody is mailed about either.
- The list outlasts a break, a deleted profile and either person's removal. It marks anyone who is no longer in the circle.
- If an invitation is withdrawn, by uninviting or by removing its sender, the next member at that address takes the invitee's place on every list, whatever their name or the address's capitals. Until they're invited or let in, the entry keeps the old name and is marked. It can be lifted at any time, and neither they nor the host learns of it.
- Ruling someone out ends any introduction to them for good, and dismisses them as a matchmaker. They aren't offered as one, and can't be chosen, until it's lifted. Lifting doesn't choose them again.
- To someone whom I've ruled out I look as if I were on a break, and their suggestions of me are on hold and count for neither side. I can still browse their profile and be their matchmaker, and other matchmakers can still suggest us.
- If someone chooses me as their matchmaker while I've ruled them out, the choice stands and shows on my Matchmaking screen. I'm not mailed, then or when I lift it. Mail for a choice that they made before I ruled them out still goes.
- Suggestions are kept while something is in the way. If lifting an entry or editing a profile clears it, the couple are introduced at once.
- A break hides a profile from matchmakers and holds new introductions. Those already made can still be answered.
- If one says no, the other's introduction stays open until they answer too, or it's ended.
- Either single can end an introduction, after confirming, whatever either has answered, and also during a break. Ending it again changes nothing. Nobody is mailed, and the host's count stays.
- An introduction that has ended has no card, photo, contact details or button to end it, and takes no more answers. A no that someone already knew of still shows. Otherwise it reads "This introduction has ended.", whatever ended it.
- Deleting a profile ends all its introductions, and lets its matchmakers go.
- Removing a member ends all their introductions. The host is warned first, in the same words for every member. Their profile, choices and suggestions come back if they're let back in.
- A birthday counts from noon UTC, when it has begun everywhere. February 29 counts as March 1 in other years.
- People are mailed when they're let in, chosen or introduced, and when their yes is returned. No mail names anyone, and none is sent for a no. Being let in or chosen again by the same person within a day sends no second mail.
- A single who hasn't answered an introduction a week after it was made is mailed "An introduction is waiting for your answer", with the usual link. That's within a day, or within a day of the server's next start, however old the introduction is. Each introduction has its own reminder, and stays open after it. A break makes no difference, and nor does the other's answer, even a no.
- Reminders, and the mail for being let in, chosen, introduced or having a yes returned, wait for the relay however long that takes, and go within a day of it and the server both being up. Codes and password links don't wait like that.
- A mail is dropped at once if the relay says that its address or the message is bad, as with 550. A refusal that may only mean a sending limit or a wrong setting, such as 554, drops it once it's three days old.
- A reminder that's waiting for the relay is dropped if it's answered or ended meanwhile. One that may have gone, as when the server is killed while handing it over, isn't sent again, so it can be lost.
- The page redraws a photo before sending it, which drops any record of where it was taken, and puts it on white if it's transparent. One that's sent by another program is served as it came.
- A profile that's half written stays on that device until it's saved, or its owner signs out.

### Known limits
- The host is trusted to know whom they let in. Two accounts are taken for two people, and a date of birth on trust, so a host who invites two addresses of their own can browse every profile.
- Whoever runs the machine can read every suggestion, answer and list of people ruled out, and nothing stops that being the host.
- Ages are exact, so whoever reads a profile every day can work out the birthday. An introduction that comes at noon UTC hints at one too.
- Introductions and the count are immediate. If the count goes up just as the host lets someone back in, that person probably had a part in it. A single who has only one matchmaker knows whose reason it is.
- Declining or ending an introduction doesn't block anyone. If the other single is also a matchmaker, they can still browse the profile, unless they're ruled out or its owner is on a break.
- Someone who is ruled out can guess it by comparing boards with a friend.
- An introduction that follows a lifting hints at who had a part in it.
- Another address is another person, who has to be ruled out again. So is the next member at an address whose invitation was withdrawn before entries followed addresses.
- Whoever has ruled out an invitee can tell that a later member has the same address.
- Nobody can rule out or dismiss someone who has been removed, or is told of their return. Once they're let back in, they can browse and their old suggestions count at once.
- A member can take a name that others trust, such as that of someone who is waiting, or a look-alike in another alphabet. The host doesn't approve new names.
- A member can keep a removed one out by taking their name. The host can't change either name, short of removing that member.
- A matchmaker doesn't have to accept, so a single who chooses every member in advance can be introduced on the word of two of the other person's friends.
- Someone who hasn't accepted their invitation can be chosen as a matchmaker, even once their link has expired, and isn't marked.
- Suggestions outlast a deleted profile, so a reason that was written about the old one can come with an introduction to the new.
- A tap outside the dialog throws away a half-written reason, without asking.
- Only the log says that the relay refused a mail.
- Restoring a backup forgets the reminders that were sent since, so those can go again.
- An invitation whose sender wasn't saved works until a host is next removed, even if its sender is removed already. It can be uninvited under People.
