# Notes

There are no open questions about the spec.

## Rules that must always hold

### Who may see and do what
- **A visitor** can ask to join. Until the host lets them in, they see nothing of the circle.
- **A member** sees the other members' names. They may be a single, a matchmaker, both or neither.
- **A single** is a member with a profile. They choose their matchmakers, and see, answer and end their own introductions. Being single doesn't let them browse.
- **A matchmaker** is a member whom a single has chosen. They browse the profiles for that friend, suggest couples that the friend is half of, and see their own suggestions.
- **A host** sees each account's name and email address, and how many introductions have been made, but not who is single. Only a host lets someone in or removes them. A host's account is never a single or a matchmaker.

### Introductions
1. I'm only introduced to someone when two different people have suggested us: one whom I chose, and one whom they chose. A friend of us both counts once, for either side.
2. I'm never introduced to someone while either of us has ruled out the other, or doesn't fit the other's firm wishes.
3. As soon as rules 1 and 2 allow it and neither of us is on a break, we both get the introduction and the two reasons. Suggestions are kept until then. If a birthday clears the way, that's within an hour, or within an hour of the server's next start.
4. I'm never introduced to the same person twice, so a couple that has been declined is never offered again.
5. Only I can give my answer, and nobody can change it. Nobody learns it unless they've said yes to me, or gets my contact details unless we both have.
6. An introduction ends just when one of us ends it, rules out the other, deletes their profile or is removed, and it never comes back. That shows neither of us an answer that we didn't know, and shows a matchmaker or the host nothing.

### Suggestions
7. Only a matchmaker of one of us can suggest us, and they have to give a reason. Nobody suggests themselves. A new suggestion never counts for me unless I had chosen its author when they made it, even if it's reworded.
8. No other matchmaker can see my suggestion, change it or tell that I made it. The couple see its reason if they're introduced, and nothing before.

### Profiles
9. Nobody under 18 has a profile.
10. Only I can change my profile or choose my matchmakers. Others see my age, and never my date of birth.

### Ruling out
11. Someone whom I've ruled out is sent no card, photo or contact details of mine, and can't have me mailed by choosing me.
12. Only I can see my list, add to it or lift an entry. Someone on it sees only what a break, an ending and a dismissal would show them. Anyone else, including the host, sees only that an introduction is made or isn't.
13. Withdrawing an invitation never undoes my ruling out of the person at that address.

### Mail
14. I'm reminded of an introduction at most once, never in its first week, and never once I've answered it or it has ended.
15. No mail names anyone.
16. No outage loses news or a reminder that's still waiting for the relay.

## Other rules that a user would notice

### People
- Whoever asks to join has to say that they're 18 or older. The host vouches for anyone whom they invite.
- An invitation's link works for a week. To send another, the host has to uninvite them first.
- Removing a host withdraws each unaccepted invitation that they sent, of either role, and any whose sender wasn't saved. Letting them back in restores none.
- Before removing a member, the host is warned that their introductions will end, in the same words for every member. Their profile, choices and suggestions come back if they're let back in.
- No two members share a name, whatever its capitals, spacing or typeface, so the host can't let in a namesake until one of the two has changed theirs. Under Ruled out and My matchmakers, a search ignores those differences, and accents too.
- On joining, inviting and renaming, a name is refused if it has a hidden character, such as a line break or a tab, or if one word, between spaces, mixes Latin letters with Greek or Cyrillic ones.

### Profiles
- A profile may give a youngest age, an oldest, both or neither. Each is a whole number from 18 to 120 and is included in the range, and the youngest can't be above the oldest. The card shows them.
- "Fits what both seek" goes by both people's genders and ranges, and a matchmaker can turn it off. Wishes are only firm once their owner turns on "Only introduce me to people who fit", which starts off and shows on the card.
- A birthday counts from noon UTC, when it has begun everywhere. February 29 counts as March 1 in other years.
- A break hides a profile from matchmakers. Its owner can still answer and end their introductions.
- Deleting a profile lets its matchmakers go.
- The page redraws a photo before sending it, which drops any record of where it was taken, and puts it on white if it's transparent. One that's sent by another program is served as it came.
- A profile that's half written stays on that device until it's saved, or its owner signs out.

### Matchmakers and suggestions
- A matchmaker isn't asked first, but can step down.
- A suggestion only counts for a side while its author is that single's matchmaker, and is in the circle. It counts again if they come back.
- Someone who is chosen late is told, beside their suggestion, to withdraw it and suggest it again. One that was saved with no record of who had chosen its author counts for a late choice too.
- A couple whose cards clash with a firm wish can still be suggested. The matchmaker is warned before sending it, and in their list unless it's on hold. The warning goes by the two cards alone, so it also shows for a couple who have already been introduced.
- A matchmaker never learns what came of a suggestion. One of a couple who have already been introduced is taken like any other, and leads to nothing.

### Introductions
- Singles aren't told who gave each reason, so each is from "a friend of yours" or "a friend of Sam's". A matchmaker may sign theirs.
- If more than two have suggested a couple, the two reasons are those of the earliest two suggestions that are enough. Rewording or withdrawing one doesn't change an introduction that's been made.
- If one says no, the other's introduction stays open until they answer too, or it's ended.
- Either single can end an introduction, after confirming, whatever either has answered. Ending it again changes nothing. However it ended, it has no card, photo, contact details or button to end it, and takes no more answers. It reads "This introduction has ended.", unless they already knew of a no, which still shows.

### Ruling out
- Any member can rule out another, by name, but not themselves, a host or anyone outside the circle. They can lift any entry. Both ask for confirmation, and repeating either changes nothing. The list is in the account menu, and My profile links to it.
- The list outlasts a break, a deleted profile and either person's removal. It marks anyone who is no longer in the circle.
- Ruling someone out dismisses them as a matchmaker. They aren't offered as one, and can't be chosen, until it's lifted, and lifting doesn't choose them again. Meanwhile their suggestions of me are on hold, and count for neither side.
- I can browse the profile of someone whom I've ruled out, and other matchmakers can suggest us. If they choose me, the choice stands and shows on my Matchmaking screen. I'm not mailed, then or when I lift it, though mail for a choice that they made before I ruled them out still goes.
- If an invitation is withdrawn, by uninviting or by removing its sender, the next member at that address takes the invitee's place on every list, whatever their name or the address's capitals. Until they're invited or let in, the entry keeps the old name and is marked.

### Mail
- People are mailed news when they're let in, chosen or introduced, and when their yes is returned. None is sent for a no, an ending, a ruling out or a lifting. Being let in or chosen again by the same person within a day sends no second mail.
- A single who hasn't answered an introduction a week after it was made is mailed "An introduction is waiting for your answer", however old it is. Each introduction has its own reminder. A break makes no difference, and nor does the other's answer, even a no. A reminder that may have gone, as when the server is killed while handing it over, isn't sent again, so it can be lost.
- News and reminders wait however long it takes, and go within a day of the server and the relay both being up, with the mail settings right. Codes and password links don't wait like that, and while the settings are wrong, asking for one is refused.
- A mail is dropped if the relay says that its address or the message is bad, as with 550, or if its recipient is removed when it's tried.

## Known limits

### Trust
- Whoever runs the machine can read every suggestion, answer and list of people ruled out, and its log says who made each kind of call. Nothing stops that being the host.
- The host is trusted to know whom they let in. Two accounts are taken for two people, and a date of birth on trust, so a host who invites two addresses of their own can browse every profile.
- An invitation whose sender wasn't saved works until a host is next removed, even if its sender is removed already. It can be uninvited under People.

### What can be guessed
- Ages are exact, so whoever reads a profile every day can work out the birthday. An introduction that comes at noon UTC hints at one too.
- Introductions and the count are immediate. So one that follows a lifting, or comes just as the host lets someone back in, hints at who had a part in it.
- A single who has only one matchmaker knows whose reason it is.
- Someone who is ruled out can guess it by comparing boards with a friend.
- Whoever has ruled out an invitee can tell that a later member has the same address.

### Keeping someone away
- Declining or ending an introduction doesn't block anyone. If the other single is also a matchmaker, they can still browse the profile, unless they're ruled out or its owner is on a break.
- Another address is another person, who has to be ruled out again. So is the next member at an address whose invitation was withdrawn before entries followed addresses.
- Nobody can rule out or dismiss someone who has been removed, or is told of their return. Once they're let back in, they can browse and their old suggestions count at once.

### Names
- A member can take a name that others trust, since the host doesn't approve new names. It may be that of someone who is waiting, or a look-alike, such as a word that's all in Cyrillic, a letter from another alphabet, or a capital I for a small l.
- A member can keep a removed one out by taking their name. The host can't change either name, short of removing that member.
- The board's search doesn't ignore typeface, so plain letters don't find a name that's in mathematical bold.

### Matchmakers and suggestions
- A matchmaker doesn't have to accept, so a single who chooses every member in advance can be introduced on the word of two of the other person's friends.
- Someone who hasn't accepted their invitation can be chosen as a matchmaker, even once their link has expired, and isn't marked.
- Suggestions outlast a deleted profile, so a reason that was written about the old one can come with an introduction to the new.
- A tap outside the dialog throws away a half-written reason, without asking.

### Mail
- A relay answers 554 for spam, but also for a sending limit or a wrong setting, and the same goes for a 550 that isn't about the recipient's address. Such a refusal drops a mail once it's three days old, so after a longer outage one is enough.
- Only the log says that the relay refused a mail.
- Restoring a backup forgets the reminders that were sent since, so those can go again.
