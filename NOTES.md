# Notes

## Rules that always hold

### Who may see and do what
- A **visitor** can only sign in, create an account or reset a password. **Anyone with an account** can start a team, and is then its facilitator. With a team's link they can see its name and ask to join, and they see nothing else of it until they're let in.
- A **member** sees their team's topics, agendas, history and actions. They post topics, edit or withdraw their own, place their own votes, take notes and keep the list of actions.
- A **facilitator** is a member who also plans the meeting, merges and splits topics, closes the voting, ticks off what was discussed, finishes the meeting, edits or withdraws anyone's topic, renames the team, and decides who is in it. Only they see who is asking to join, and their teammates' email addresses. They have no more votes than anyone else, and see no more of them.
- **Staff and admins** look after accounts. That doesn't let them see inside a team that they aren't in, let anyone into it, or take an enabled account out of a team that they don't facilitate. Disabling or enabling an account changes no team, where it's still listed and counted.
- A team always has at least one facilitator, so the last can't leave or step down. Nobody takes over while it has one, even a disabled one. If they're all disabled, it can't hold a meeting until one is enabled, or they're all removed.

### Votes
- Nobody spends more than their allowance for a meeting, and a team has one meeting at a time. Only you can place or take back your votes, and only while that meeting's voting is open.
- Every vote counts exactly once, and only a discussed topic loses its votes. Any other carries them all into the next meeting, where new votes are added on top.
- **Ballots are sealed.** No screen shows who voted for what, and you see your own votes only until the voting closes. Until then, all that any reply, refusal or mark tells of other people's ballots is how many there are. That's the *turnout*, which has no names, and there are no running totals. So while it's above zero, the allowance can't be lowered, even to undo a raise, since refusing only a cut that someone has exceeded would tell of their ballot.

### Topics
- A topic's wait starts when it's posted, and nothing restarts it. Its author never changes.
- **A topic can't be retitled or withdrawn** if it has votes, sealed or counted, even if it's stale or unkind. Nor can it while it's in a group, or ever again once it has been counted in one. While the turnout is above zero, only a held topic can, or a facilitator could try each one and read off a ballot. A topic that has been on an agenda keeps its title too. In all these cases its details can still be edited.
- **A topic is held** exactly if it's posted while the voting is open and the turnout is above zero, and nobody can then vote for it. The hold ends for good at exactly five minutes, when its author or a facilitator presses "Open for votes now", or when the voting closes. Editing doesn't restart it, and putting the clock back doesn't bring it back.
- **An unsigned topic's author is never shown,** even to a facilitator, and no reply, refusal, mark or search tells anyone else who it is. So it never names its editor. In "Posted by" it adds no name and isn't counted or found under one, but only under its author's own "Me".
- Once a topic's title, details or kind has changed, it shows "Edited" wherever its details would show. If it's signed, and anyone but its author has ever changed it, that's "Edited by" and the latest such person.
- A team's board holds at most 2,000 topics, so that its votes can be counted. Every topic in a group counts, and a ticked topic keeps its place until its meeting finishes.
- Filtering the board changes no vote, topic or group, and nobody else's board. The votes that you have left take account of those on cards that are filtered out.

### Screen sharing
- **With its switch on,** a tab never shows your votes or which unsigned topics are yours, whatever you did in other tabs or before you turned it on. So your unsigned topics leave "Me", and lose their controls unless you're a facilitator. Turning it on clears the tab's notices, and from then on none quotes what was typed for a new topic, signed or not, or in an unsigned topic's editor, even for a moment.

### Groups
- A group is flat, has 2 to 20 topics, and is led by the oldest. A topic is in one at most, and a held topic is in none.
- A facilitator can merge two waiting topics or groups, or split one topic out, only while the voting is open, and whatever the turnout. That's refused if the titles or groups that they were shown have since changed, or if the two to be merged are already together.
- Votes are placed on topics, and not on groups. Merging and splitting never change a ballot, or any topic's own votes or wait.
- A group takes one place and one slot. Its total is all its topics' carried and new votes, and it's as old as its lead. It's ticked, unticked or added to the agenda as a whole, and one that isn't ticked stays merged.

### The agenda
- The agenda takes the highest totals, as many as the facilitator says will fit, and the older topic wins a tie. So nothing that's left out beats anything that's in, taking each group as one. A topic with no votes makes it if there's room.
- A topic is discussed only when a facilitator ticks it off on the agenda. One that time ran out on keeps its votes.
- Once the voting has closed, nobody can change the totals, the order, the groups that were counted or the plan, and the agenda can only grow. Once the meeting has finished, its ticks are fixed too. Its record loses a topic only if that's withdrawn, which takes having no votes, no tick and no notes.

### Releases
- A version that passes its tests isn't refused a release for an untested route.

## Other rules

### Planning and meeting
- A facilitator can plan for up to 50 topics and 20 votes each, and the next meeting starts with the same numbers and no date. The date is only shown, so the voting stays open until a facilitator closes it, which needs at least one topic and can't be undone.
- You can put all your votes on one topic, even your own. Votes that you don't spend are lost.
- With time to spare, a facilitator can add the topic that's next in line to the agenda, which doesn't change the next meeting's plan. A tick can be undone until the meeting finishes.
- A topic that's posted during a meeting waits for the next one. One that was in that meeting's vote can't be withdrawn until it finishes.
- A discussed topic leaves the board for good, and only its notes can still be edited. To raise it again, post a new one.
- A withdrawn topic goes from the records of earlier meetings too. So to withdraw one that has notes, clear them first, in the record of a meeting that had it on the agenda.

### The voting board
- It has "New this time", oldest first, above "Carried over", which has the most carried votes first.
- A topic's wait is counted in days on the reader's calendar, in whole weeks from the 14th day, and in meetings. It's highlighted after three meetings.
- Everyone sees a held topic, marked "Opens for votes shortly". It stays held if the turnout goes back to zero, and the count treats it like any topic with no votes.
- Saving a topic unchanged doesn't mark it as edited, and nor do its notes, or an edit from before the app had marks.
- The search boxes here and in the choice of what to merge with keep each card that has a topic whose title or details contain the text, and hide even a new topic that doesn't. They ignore case and outer spaces, but not accents. "#12" finds just the card with topic 12, and not one that mentions it.
- "Posted by" offers "Anyone", "Me", and each other person who has a signed topic waiting, even if they've left the team. They're in order of name, ignoring case, and two who share a name are two choices. Each choice but "Anyone" shows how many waiting topics are theirs, counting a group's one by one, whatever the search.
- Choosing a person keeps each card that has a topic of theirs, whole, and each heading counts the cards that it shows. With a search, a card has to pass both, though not by the same topic. Someone whose last topic goes stays chosen, with 0, even if that empties the board. The choice of what to merge with isn't filtered.
- The board starts on "Anyone" with an empty search box whenever it's opened or reloaded, and at each new voting, even in a tab that missed the meeting.

### Groups
- A merge has to be confirmed, and a split doesn't. A group that's down to one topic is an ordinary topic again.
- A group is one card, with its lead's title, wait and section, and the whole group's carried votes and your votes on it. Its other topics are rows inside it, oldest first. Each topic, the lead too, shows its own votes and has its own vote buttons. On an agenda and in a record, each row shows the votes that it brought.
- Notes taken on a group are its lead's. Its other topics' earlier notes show wherever the lead's do: on the agenda, in the record, in the summary and in the history. To edit those, use the record where they were taken.
- The history has one row for a discussed group, with its lead's title and wait and the group's total, and any of its titles finds that row. The figures count a group as one topic, and the copied summary lists its other titles under the lead's.

### Screen sharing
- The switch is on the board, during the voting and the meeting. A tab takes your latest choice when it's opened, at whatever address. After that only its own switch changes it, until you sign out.
- It doesn't hide what you type in an open form, so the one for a new topic has a warning. On or off, posting an unsigned topic shows no confirmation, and an unsaved edit to one doesn't survive a reload.
- A notice that the switch forbids is dropped without a word, and all its text is lost, even notes that it would have quoted too. What was typed in any other form is still quoted, if it's the latest typing in that field.

### Teams
- When someone leaves a team, their topics and votes stay, and their actions show no owner. If they come back, they own those actions again, and have the same ballot and not a new allowance.
- For a disabled account, an admin can press "Remove from their teams" and confirm it. Enabling the account doesn't put it back. If it was a team's only facilitator, the enabled member who was let in first takes over, and if there's none, it stays.
- Every name and address on Members can be read in full, from 320 px up, with no sideways scrolling. Only your own name in the bar at the top can be cut short.

### Limits that the owner accepts
- Totals can give a ballot away. If only one person votes, the totals are their ballot. Whoever knows all the other ballots can subtract them: the other of two voters, or a facilitator who has let in accounts of their own. If only one topic gains votes, everyone who voted chose it. There's no minimum turnout.
- Anyone can join and start any number of teams, and only a board has a limit. So one account can fill the server: one that had 256 MB took a minute. Disabling the account frees nothing, since a team can't be deleted.
- A topic has one set of notes, so a later edit shows in earlier records too.
- A vote from a screen that's out of date counts on from the number that it showed.
- Closing a form discards what was typed.
- The history's search doesn't look in details.
- Choices in "Posted by" can look alike.
- The keyboard can lose its place when a button goes or is disabled.
