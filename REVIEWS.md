# Reviews

## 2027-01-08, of 10c90a3

Two bugs, both in the page. I found nothing wrong in the counting, the agenda or who may do what.

### Bugs

**1. A tab that was opened with votes hidden shows the ballot once another tab's switch is turned off.**
- Input, in one browser: Bo has posted "My boss shouts", unsigned. On the board in tab 1, he turns on the switch for screen sharing. He opens tab 2 at the team's Actions or History address, to share it. In tab 1 he turns the switch off, and puts 3 votes on his topic. In tab 2 he clicks "Board".
- Right: tab 2 says "Your votes are hidden". NOTES.md says "A new tab starts with your latest choice, and only its own switch changes that", and his latest choice was on when he opened it.
- Seen, in Chromium on the built server: tab 2's switch is off. It shows "3 of yours", and the menu on the unsigned topic that marks it as his, to everyone who is watching. A tab that was opened at the board's own address stays hidden.

**2. "Posted by" stays on last time's choice at a new voting, in a tab that missed the meeting.**
- Input: Bo has posted A and B, and Cy has posted C. Ann chooses "bo (2)". Her tab then goes into the background, or offline, while the voting is closed and the retro is finished from elsewhere. She comes back to the tab.
- Right: Retro 2 is on "Anyone", with all three cards. NOTES.md says that the board starts on "Anyone" "at each new voting".
- Seen, in a scene both ways, and offline in Chromium: Retro 2 is still on "bo (2)", and C isn't shown.

### For the owner to decide
- **An unsent unsigned topic is quoted on a shared screen.** Bo shares tab 1 with the switch on. In tab 2 he types "My boss shouts", ticks "Leave my name off" and closes the tab. When tab 1 next opens the board, it says "You had typed: “My boss shouts”". NOTES.md names this gap, but the form's warning is only about those who watch you type, and only shows if that tab's switch is on. Should such a draft be kept at all?
- **Later notes replace a finished retro's.** A topic gets the notes "minutes one" in retro 1, and isn't reached. In retro 2 someone edits them to "minutes two". Retro 1's record now says "minutes two", with no mark, and the first notes are gone. Should each retro keep its own?
- **"+" on a screen that's out of date can take votes away.** Bo puts 3 votes on A in one tab while another is offline. He presses "+" in that one just as it reconnects, while it still shows 0. A now has 1 of his votes. The screen shows 1, and the others can be spent again, but nothing says that they were taken back.
- **Notes that no screen shows can stop a withdrawal.** By calling `discussion/write_notes` by hand, a member can put notes on a topic that has never been on an agenda. The facilitator is then told to clear them in the history, which doesn't have them.
- **Choices in "Posted by" can look alike.** Two people who share a name do, and someone who is named "Me" makes a second "Me (1)".
- **The server's log names the caller of each post and vote,** as README.md says. Whoever reads it can match an unsigned topic's time to its author.

### Also tried, with nothing wrong
- **The built server:** a visitor, a stranger and an admin at a team's routes; eight votes at once against one allowance; a repeated post, also after `kill -9`; a journal cut in half, which it refuses to start on; joining with an invited address, and inviting one that's taken; titles with HTML, control characters and long runs of accents; dates from year 0 to 9999.
- **Chromium:** reloading with the switch on over a slow link, frame by frame; double clicks on votes, ticks, "Add to the agenda" and "Let in"; going back from one team's board to another's; a 360 px phone. With 2,000 topics a vote takes 0.7 s, and the agenda is drawn 3 s after the close.
- **Scenes:** groups whose topics came in different retros, on the board and in each record; edits and notes that a close, a finish or another editor interrupts; lost and late replies; being removed with the board open; 300 random steps each as a facilitator and as a member.

### What's called proved
In a scratch copy, `stet prove` still passed with each of these slips, so README.md now says less. The committed code has neither.
- The results sent the name of every agenda topic's author, signed or not.
- A new query told whether a given person had voted, by removing their ballot from a copy of the data and comparing the turnout.
