# Carryover

A retrospective board with a memory. Members post topics and spend a few votes on them. The facilitator says how many will fit and closes the voting, and the app builds the agenda. Whatever isn't discussed keeps its votes, so a small, lasting annoyance gets its turn. If it's posted again in other words, the facilitator can merge the duplicates into a group, whose votes count together. The board can be searched, and filtered by who posted. Each team also has notes, a list of actions and a searchable history.

    stet run --watch    # serves it at http://127.0.0.1:8081, and needs Node 22.15 or later
    stet test           # checks the code and runs its tests
    stet prove          # proves its claims

It needs no settings. Create an account (the mailed code is printed in the terminal), start a team, and share the link on its Members screen.

`stet test --scripts` also runs the scripts in test/. Most use the built server, one measures the lists of people on narrow screens in Chromium, and one fails if the access test leaves out a route, which would stop a release. They need `stet` on the PATH, and util-linux's `flock`, which keeps the others from running beside those that use a browser. `stet test src/posted_by.tests --browser` adds a test of the "Posted by" menu on a phone.

NOTES.md has the rules, and the limits that the owner accepts. In the code, start with src/model/ for the data, src/rules.stet and src/invariants.stet for what every change has to follow, and src/access.stet for who may see what. The page is in site/src/.

## What's proved, and what's only tested

| Proved | Only tested |
|-|-|
| No ballot has more votes than the allowance, even if that's lowered. A team has one meeting open at a time, so nobody gets two allowances for one | That the allowance can't be lowered at all once anyone has voted |
| A member's vote is accepted exactly when the voting is open, the topic is waiting under the title that they saw and isn't held, and they have the votes left. It's saved as placed, their other votes stay, and that's the ballot that they're sent | That any other valid request is accepted |
| Only you change your ballot, and only while the voting is open. It names only waiting topics that aren't held, and the count removes it | |
| Closing the voting adds each waiting topic's new votes to those that it carried, and ranks it once, by that total. A group is ranked as one, by all its topics' votes, and is as old as its oldest topic. The older wins a tie | |
| A merge is accepted exactly when a facilitator asks while the voting is open, both sides are waiting with the topics and titles that they saw, neither is held, they aren't together yet, and they come to 20 topics at most. It joins just those two. A split is accepted on the same terms for a topic that's in a group, and takes out just that one | That a merge has to be confirmed, and that the page sends what it showed |
| Merging and splitting change no ballot and no topic, so no votes and no wait. Nothing but a facilitator's change during the voting alters a group. No topic is in two groups, or in one while it's held, and a group's topics are all waiting or all discussed | Drawing a group as one card, adding up its votes there, and searching |
| The results list the top of that ranking as the agenda, as many as were planned or added since, and the rest as left over, each with its total and the group that it had at the count. So nothing that's left out beats anything that's in, taking each group as one. They omit only a topic that has been withdrawn since | The place numbers, showing a total as carried and new votes, the history's rows and figures, and the copied summary |
| Only a discussed topic loses its counted votes. Only a facilitator ticks one off, on the agenda of a meeting that's under way. A tick or an undo that's accepted is saved, for its whole group and no other topic | |
| The list of topics has every one that's waiting and no others, each with its counted votes, the time when it was posted and its group's lead | That the voting can be closed on a full board |
| That list marks just your own topics as yours, signed or not, and has the author's id for each signed topic | The "Posted by" menu: its choices, their numbers and the cards that they keep, that it changes no vote or topic, and that "Me" leaves out your unsigned topics on a shared screen |
| A topic isn't withdrawn or retitled if it has votes, even sealed ones, has been discussed, is in a group or has been counted in one. Nor is it withdrawn while it has notes | |
| A topic that has been on an agenda keeps its title. A topic is saved as edited exactly when its title, details or kind changes, with the latest person but its author to change them | Showing that mark, and that person's name |
| A topic is held back from the vote exactly if it's posted while the voting is open and someone has voted. The hold is for five minutes, and never restarts or comes back. Only its author or a facilitator can end it sooner. Opening the topic for votes ends it, and so does closing the voting | That a held topic can be retitled or withdrawn, and that its mark goes when the time is up |
| A topic's saved wait starts when it's posted, and never restarts. Its author, and whether their name is left off, never change | Showing that wait in days, weeks and meetings |
| Once the voting closes, the ranking, its groups and the plan never change. The agenda can only grow while the meeting is under way, and its ticks are fixed when it finishes | That the agenda grows by just the topic or group that's next in line |
| Only a facilitator runs a meeting, renames the team or lets someone in. A topic is reworded or withdrawn only by its author or a facilitator. Only members write notes or actions | |
| A team always has a facilitator, though their account may be disabled. Someone's time in a team runs from when they're let in. Disabling or enabling an account changes no team | |
| In a team that they don't facilitate, staff change nobody else's place. An admin can do just two things there: remove a disabled account, and make an enabled member the facilitator when the last one goes | That "Remove from their teams" reaches every team, and hands each to the right person |
| The ten queries that show a team's data refuse anyone who isn't in it | That no other route shows an outsider more than the team's name, and that only facilitators see applicants and email addresses |
| The list of topics, the results, the history and the answers to merging, splitting and opening a topic for votes don't depend on the sealed ballots. Seeing and placing your votes depends only on your own. The turnout, and the answers to rewording, withdrawing and planning, depend only on how many there are. Apart from your ballot, a vote only clears away holds that have run out | That closing the voting gives away nothing but the totals and the turnout |
| The list of waiting topics has no author's name or id for an unsigned one. The function that prepares such a topic for the screens gives the same answer whoever posted or edited it, except to its author | That the agenda, the records and the history leave its author out, and that nothing else tells who that was |

- **Where the proofs stop.** They cover every mutation, starting from an empty store, and trust Stet's store. They say nothing of timing, or of a call that panics, which saves nothing. Those about secrets cover only the calls that src/secrecy.stet lists. That the lists and results have each topic's right words, notes and tick is only tested.
- **Checked by the compiler.** Outside src/state.stet and its rules, a ballot is only looked up for its owner or by closing the voting, and only src/closing.stet, which has that one route, may close it. So a route in any other file that reads someone else's ballot, adds up sealed votes or closes the voting on a copy of the data doesn't compile. That doesn't stop a new route from working out who has voted, by removing a ballot from such a copy and comparing the turnout. No change may skip its proof.
- **Checked at run time.** That a board has room is checked on every post, and that a group is in order and has 2 to 20 topics whenever one is made. That a team keeps a facilitator is checked on every call to leave it, remove someone or change their role. Rows that an earlier release saved are checked at the start, for the order of meetings, the numbers of topics, and each ballot's owner and meeting, but not for what's in a ballot.
- **Nothing about the page is proved,** and that includes the switch for screen sharing. The tests read its figures back, compare whole seasons of meetings with a plain model, and check that a shared board is the same whoever posted its unsigned topics, that each tab keeps its own switch, and that no notice on a shared screen quotes a new or unsigned topic. They also try races, stale screens, lost replies and crashes.

Votes and unsigned topics are hidden from the screens, and not from whoever runs the server, whose files and log record who made each change. The totals of a very small vote can give a ballot away too, as NOTES.md explains.

## Accounts
Anyone can create an account, unless share/joining.stet says otherwise. Accounts have no quota, so turn that off on a server that strangers can reach. Staff can invite and disable people. Admins also give those roles, remove a disabled account from its teams, and can demote or disable each other.

## Stet's parts
The page uses the starter's look, extra/data_table for the history, icons, avatars, and the dialog, menu, tab, toast, tooltip and relative time widgets. It leaves out extra/sortable because the votes decide the order, and shortcuts because there are too few commands. The choice of what to merge with is the combobox's list, under a search box, since the page takes what's left in the combobox's own field for unsaved typing. An action's owner is a plain select, which a team's members fit in. "Posted by" is the menu widget's select, since a plain one holds back new numbers while it's open.

## Putting it online
Stet's pages are experimental, and `stet doc KNOWN.pages` lists their known bugs.

For a hosting service, run `stet release --verify --target x86_64-linux-gnu` and then `stet deploy docker`, which adds a Dockerfile and out/backup. Ship everything in out/, and give it these settings. `stet doc DEPLOY BACKUPS` has the rest.
- HOST=0.0.0.0 serves other machines, and PORT is 8080 by default. HOSTS lists the names that people call it by, separated by commas, such as notes.example.com or a router's nas.lan or nas.fritz.box. The server refuses any other, apart from an address or a local name such as localhost.
- STET_BEHIND_PROXY=https says that a proxy in front of it handles TLS. With no proxy, as on a local network, set it to `none`. Passwords and cookies then travel unencrypted.
- DATA is the folder that it saves in, which has to be on a disk that lasts. After the first start, set DATA_THERE=1, so that it won't start empty if that disk is missing. Back it up with `out/backup --from FOLDER --to NEW_FOLDER`, and never with cp. Do that before an upgrade, since a release that has no groups refuses this one's data.
- ADMIN_EMAIL and ADMIN_PASSWORD add an admin. Use an address that's yours, since its mail can reset the password. If no admin can sign in, a new address adds another.
- SMTP is the mail relay's HOST:PORT, and SMTP_LOGIN is user:password@HOST if it needs a login. MAIL_FROM is the sender's address, and SITE_URL is where a mail's links lead.
