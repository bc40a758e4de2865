# Carryover

Carryover is a web app for a team's retrospectives, the meetings where it reviews how its work is going. Before each retro, members post topics and spend a few secret votes on them. The facilitator says how many topics will fit and closes the voting, and the app builds the agenda. Whatever isn't discussed keeps its votes, so a small, lasting annoyance gets its turn in the end.

Members can leave their name off a topic, and the facilitator can merge duplicates into a group whose votes count together. Each team also has notes, a list of actions and a searchable history.

## Try it

You need `stet`, and Node 22.15 or later. The app needs no settings. Start it in this folder, and open http://127.0.0.1:8081.

    stet run --watch

1. Press "Create an account", fill in the form and press "Join". The code that would be mailed to you is printed in the terminal. Enter it, and press "Join" again.
2. Name a team, and press "Start the team". You're its facilitator, and Retro 1 opens with room for 3 topics and 5 votes each. Press "Plan", set "Topics that will fit" to 1, and save.
3. Use "Post a topic" to post "Outage", and then "Squeaky door". With the + buttons, give the outage 3 votes and the door 2.
4. Press "Close the voting", and then "Build the agenda". The outage is on the agenda, and the door is left over.
5. Press "Mark as discussed", then "Finish the retro" and "Finish". That opens the voting for Retro 2, where the door shows "2 votes carried".
6. Post "Another outage", and again give the outage 3 votes and the door 2. Close the voting as before. This time the door makes the agenda, with 4 votes: "2 carried + 2 new".

To bring in your teammates, send them the link on the Members screen, and let them in when they ask.

## Working on it

    stet test     # checks the code and runs its tests
    stet prove    # proves its claims

`stet test --scripts` also runs the scripts in test/. They try the built server at full size, measure narrow screens in Chromium, and check that the access test leaves out no route, which would stop a release. They need `stet` on the PATH, and util-linux's `flock`.

NOTES.md has the rules, and the limits that the owner accepts. The server is in src/, where model/ has the data, rules.stet and invariants.stet say what every change has to follow, and access.stet says who may see what. The page is in site/src/. The tests of both are in src/, in a file for each subject.

## What's proved

- **Votes.** Nobody spends more than their allowance, and a team has one meeting open at a time. Only you change your ballot, and only while the voting is open. A vote is accepted exactly when the rules allow it, and is saved as it was placed.
- **Carrying over.** Closing the voting adds each waiting topic's new votes to those that it carried. Only a discussed topic loses them, and only a facilitator can tick one off, on the agenda of a meeting that's under way. The list of topics has every one that's waiting, with its counted votes and the time when it was posted.
- **The agenda.** The count ranks each waiting topic or group once, by its total, and the older wins a tie. The results list the top of that ranking as the agenda, less any topic that has been withdrawn since, so nothing that's left out beats anything that's in. After the count, the ranking and the plan never change, the agenda can only grow, and finishing fixes its ticks.
- **Groups.** A merge or a split is accepted exactly when the rules allow it, regroups just the topics that it should, and changes no ballot or topic. No topic is in two groups, and a group is ticked as a whole.
- **Topics.** A topic isn't retitled or withdrawn if it has votes, has been discussed, is in a group or has been counted in one. Nor is it retitled once it has been on an agenda, or withdrawn while it has notes. Its author and the start of its wait never change, and any edit to its wording marks it as edited. It's held from the vote for five minutes exactly if it's posted during the voting after someone has voted, and only its author or a facilitator can end that sooner.
- **Who may do what.** Only a facilitator runs a meeting, renames the team or lets someone in, and a team always has one. Only its author or a facilitator rewords or withdraws a topic, and only members write notes or actions. Staff change nobody else's place in a team that they don't facilitate, except that an admin can remove a disabled account and promote a successor. The ten queries that show a team's data refuse anyone who isn't in it.
- **Secrets.** The list of topics, the results, the history and the turnout tell nothing of other people's sealed ballots except how many there are. Nor do the answers to voting, planning, rewording, withdrawing, merging, splitting or opening a topic for votes. The list of waiting topics has no author's name or id for an unsigned one, and marks it as yours only if it is.

The proofs cover every mutation, starting from an empty store, and they trust Stet's store. They say nothing of timing, or of a call that panics, which saves nothing.

The compiler also refuses a route outside src/closing.stet that reads someone else's ballot or adds up sealed votes, though a new route could still work out who has voted. That a board has room, that a group has 2 to 20 topics and that a team keeps a facilitator are checked on every call that could change them. Rows from an earlier release are checked at the start, for the order of meetings, the numbers of topics and each ballot's owner and meeting, but not for what's in a ballot.

## What's only tested

- **Nothing about the page is proved.** That includes the figures and waits that it shows, the search, "Posted by" and the switch for screen sharing.
- It's only tested that other valid requests are accepted, such as closing the voting on a full board, and that the allowance can't be lowered at all once anyone has voted.
- So are the place numbers, the history's rows, each topic's words, notes and tick in the lists, that the agenda grows by just what's next in line, and that "Remove from their teams" reaches every team and picks the right successor.
- So are the other secrets: that closing the voting gives away only the totals and the turnout, that nothing else tells who posted an unsigned topic, that no other route shows an outsider more than a team's name, and that only facilitators see applicants and email addresses.

The tests read the screens back, compare whole seasons of meetings with a plain model, and try races, stale screens, lost replies and crashes.

Votes and unsigned topics are hidden from the screens, and not from whoever runs the server, whose files and log record who made each change. The totals of a very small vote can give a ballot away too, as NOTES.md explains.

## Accounts
Anyone can create an account, unless share/joining.stet says otherwise. Accounts have no quota, so turn that off on a server that strangers can reach. Staff can invite and disable people. Admins also give those roles, remove a disabled account from its teams, and can demote or disable each other.

## Stet's parts
The page uses the starter's look, extra/data_table for the history, icons, avatars, and the dialog, menu, tab, toast, tooltip and relative time widgets. It leaves out extra/sortable because the votes decide the order, and shortcuts because there are too few commands. The choice of what to merge with is the combobox's list, under a search box, since the page takes what's left in the combobox's own field for unsaved typing. An action's owner is a plain select, which a team's members fit in. "Posted by" is the menu widget's select, since a plain one holds back new numbers while it's open.

## Putting it online
Stet's pages are experimental, and `stet doc KNOWN.pages` lists their known bugs.

For a hosting service, run `stet release --verify --target x86_64-linux-gnu` and then `stet deploy docker`, which adds a Dockerfile and out/backup. Ship everything in out/, and give it these settings. `stet doc DEPLOY BACKUPS` has the rest.
- HOST=0.0.0.0 serves other machines, and PORT is 8080 by default. HOSTS lists the names that people call it by, separated by commas, such as notes.example.com or a router's nas.lan or nas.fritz.box. The server refuses any other, apart from an address or a local name such as localhost.
- STET_BEHIND_PROXY=https says that a proxy in front of it handles TLS. With no proxy, as on a local network, set it to `none`. Passwords and cookies then travel unencrypted.
- DATA is the folder that it saves in, which has to be on a disk that lasts. After the first start, set DATA_THERE=1, so that it won't start empty if that disk is missing. Back it up with `out/backup --from FOLDER --to NEW_FOLDER`, and never with cp. Do that before an upgrade, since a release that has no groups refuses this one's data.
- ADMIN_EMAIL and ADMIN_PASSWORD add an admin. Use an address that's yours, since its mail can reset the password. If no admin can sign in, a new address adds another.
- SMTP is the mail relay's HOST:PORT, and SMTP_LOGIN is user:password@HOST if it needs a login. MAIL_FROM is the sender's address, and SITE_URL is where a mail's links lead.
