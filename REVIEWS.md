# Reviews

## 2027-01-08, of 10c90a3

Two bugs, both in the page. I found nothing wrong in the counting, the agenda or who may do what.

### Bugs

**1. A tab that was opened with votes hidden shows the ballot once another tab's switch is turned off.**
- Input, in one browser: Bo has posted "My boss shouts", unsigned. On the board in tab 1, he turns on the switch for screen sharing. He opens tab 2 at the team's Actions or History address, to share it. In tab 1 he turns the switch off, and puts 3 votes on his topic. In tab 2 he clicks "Board".
- Right: tab 2 says "Your votes are hidden". NOTES.md says "A new tab starts with your latest choice, and only its own switch changes that", and his latest choice was on when he opened it.
- Seen, in Chromium on the built server: tab 2's switch is off. It shows "3 of yours", and the menu on the unsigned topic that marks it as his, to everyone who is watching. A tab that was opened at the board's own address stays hidden.

**2. "Posted by" stays on last time's choice at a new voting, in a tab that missed the meeting.**
- Input: Bo has posted A and B, and Cy has posted C. Ann chooses "bo (2)". Her tab then goes into the background, or offline, while the voting is closed and the retro is finished from elsewhere. She comes back to the tab.
- Right: Retro 2 is on "Anyone", with all three cards. NOTES.md says that the board starts on "Anyone" "at each new voting".
- Seen, in a scene both ways, and offline in Chromium: Retro 2 is still on "bo (2)", and C isn't shown.

### For the owner to decide
- **An unsent unsigned topic is quoted on a shared screen.** Bo shares tab 1 with the switch on. In tab 2 he types "My boss shouts", ticks "Leave my name off" and closes the tab. When tab 1 next opens the board, it says "You had typed: “My boss shouts”". NOTES.md names this gap, but the form's warning is only about those who watch you type, and only shows if that tab's switch is on. Should such a draft be kept at all?
- **Later notes replace a finished retro's.** A topic gets the notes "minutes one" in retro 1, and isn't reached. In retro 2 someone edits them to "minutes two". Retro 1's record now says "minutes two", with no mark, and the first notes are gone. Should each retro keep its own?
- **"+" on a screen that's out of date can take votes away.** Bo puts 3 votes on A in one tab while another is offline. He presses "+" in that one just as it reconnects, while it still shows 0. A now has 1 of his votes. The screen shows 1, and the others can be spent again, but nothing says that they were taken back.
- **Notes that no screen shows can stop a withdrawal.** By calling `discussion/write_notes` by hand, a member can put notes on a topic that has never been on an agenda. The facilitator is then told to clear them in the history, which doesn't have them.
- **Choices in "Posted by" can look alike.** Two people who share a name do, and someone who is named "Me" makes a second "Me (1)".
- **The server's log names the caller of each post and vote,** as README.md says. Whoever reads it can match an unsigned topic's time to its author.

### Also tried, with nothing wrong
- **The built server:** a visitor, a stranger and an admin at a team's routes; eight votes at once against one allowance; a repeated post, also after `kill -9`; a journal cut in half, which it refuses to start on; joining with an invited address, and inviting one that's taken; titles with HTML, control characters and long runs of accents; dates from year 0 to 9999.
- **Chromium:** reloading with the switch on over a slow link, frame by frame; double clicks on votes, ticks, "Add to the agenda" and "Let in"; going back from one team's board to another's; a 360 px phone. With 2,000 topics a vote takes 0.7 s, and the agenda is drawn 3 s after the close.
- **Scenes:** groups whose topics came in different retros, on the board and in each record; edits and notes that a close, a finish or another editor interrupts; lost and late replies; being removed with the board open; 300 random steps each as a facilitator and as a member.

### What's called proved
In a scratch copy, `stet prove` still passed with each of these slips, so README.md now says less. The committed code has neither.
- The results sent the name of every agenda topic's author, signed or not.
- A new query told whether a given person had voted, by removing their ballot from a copy of the data and comparing the turnout.

## 2027-01-08, of 28680c8

A second look, where the review above didn't go. Three more bugs. The code hasn't changed since that review, so its two are still open.

### Bugs

**1. The app can't be released.**
- Input: in a clean checkout, run README.md's command for putting it online, `stet release --verify --target x86_64-linux-gnu`. Plain `stet release` does the same.
- Right: it builds out/, which README.md says to ship.
- Seen: exit code 1, and no release. It says "FAILED at src/access.tests:19: a release needs each route tested, or listed as :untested", about `POST /_calls/teammates/remove`. `stet test` only notes this and passes, so the gate doesn't catch it.

**2. An abandoned edit to an unsigned topic is quoted while the switch for screen sharing is on.**
- Input, in one tab: Bo is an ordinary member of two teams, and has posted "My boss shouts" in the first, unsigned. From "Your teams" he opens that board, chooses "Edit" on the topic, adds " at me" to its title, and leaves by the browser's Back button. He opens the second team's board, and turns the switch on. He clicks "Carryover", and then the first team.
- Right: nothing ties him to the topic. NOTES.md says "With the switch for screen sharing on, no screen tells which are yours". Its only exception is a new topic's draft.
- Seen, in Chromium on the built server: the switch is on and the card says "by a teammate", but a notice says "You had typed: “My boss shouts at me”". Only its author or a facilitator could have been editing it. An edit to the details is quoted too.

**3. On a phone, a facilitator can't read the address of someone who is asking to join.**
- Input: two people who are both named "Alex Johnson" ask to join, as alexandra.johnson@example.com and alexandra.johnson@evil.test. Ann opens Members on a screen that's 360 px wide.
- Right: she can read each address. Anyone can choose any name, so that's her only way to tell a teammate from a stranger who has the link. Whoever is let in reads everything, and their votes stay even if they're removed.
- Seen, in Chromium: both rows say "alexandra.johnso…". Pressing the address shows no more, and "Let in" asks nothing first. At 390 px, they stop two letters after the @.

### For the owner to decide
- **A stray click discards a topic that's being typed.** Type a title and details in "Post a topic", and click beside the dialog. It closes with no question and no notice, and opens empty next time. A reload, by contrast, quotes the text. Should it ask first?
- **The history's search doesn't look in a topic's details,** though the board's does. So a word that found a topic while it was waiting may find nothing once it has been discussed.
- **The keyboard loses its place.** After you place your last vote or press "Add to the agenda", no control has the focus.

### Also tried, with nothing wrong
- **Accounts:** staff inviting again or deleting an invited admin; a disabled account's link, and joining again with its address; one reset link used twice at once; other sessions after a new password; two admins disabling each other at once; ADMIN_EMAIL set to a member's address; a post from another site.
- **Running it:** upgrading c76a748's data in the middle of a voting, after `kill -9` and with an old tab open; a second server on the same data; DATA_THERE with no data; HOSTS and a proxy; a mail relay that's down at first.
- **Secrets:** the live feed sends a facilitator nothing as someone adds to their ballot. The switch stays on through Back, Forward and a session that ends, and "Leave my name off" stays ticked through signing in again.
- **Actions:** a double click, "Undo" from another screen, editing on a slow link, an owner who leaves or a tick that comes while the form is open, and 2,000 of them.
- **The history and the plan:** searching in Japanese and Russian and for "C++", sorting, the copied summary, addresses of retros that don't exist, odd numbers in the plan, and time zones at UTC+14 and UTC−11.
- **Size:** 100 members placing 20 votes each at once on 1,000 topics took 1 s, and the ranking matched a separate count. "Merge with…" opened in 3 to 5 s with 1,000 to 2,000 topics.

I couldn't try the Dockerfile or out/backup, since `stet deploy` needs one of Stet's extra tools, which wasn't installed.
