# Carryover

A retrospective board with a memory. Members post topics and spend a few votes on them. The facilitator says how many will fit and closes the voting, and the app builds the agenda. Whatever isn't discussed keeps its votes, so a small, lasting annoyance gets its turn. Each team also has notes, a list of actions and a searchable history.

    stet run --watch    # serves it at http://127.0.0.1:8081, and needs Node 22.15 or later
    stet test           # checks the code and runs its tests
    stet prove          # proves its claims

It needs no settings. Create an account (the mailed code is printed in the terminal), start a team, and share the link on its Members screen.

NOTES.md has the rules and the open questions. In the code, start with src/model/ for the data, src/rules.stet for what every change has to follow, and src/access.stet for who may see what. The page is in site/src/.

## What's proved, and what's only tested

| Proved | Only tested |
|-|-|
| No mutation saves a ballot with more votes than the allowance. The check on a vote refuses it exactly when it would overspend | That an accepted vote is saved, and finding the ballots that stop an allowance from being lowered |
| Only you change your ballot, and only while the voting is open, apart from its removal at the count | That the count removes every ballot |
| Closing the voting ranks each waiting topic once, by its carried and new votes, with the older first in a tie, and saves that sum as its total | Adding up a topic's new votes from the ballots, and numbering topics in the order that they're posted |
| The top of a ranking fills the agenda, and nothing that's left out beats anything that's in | That a meeting asks for the planned number of topics, and that the screens get that list |
| Only a discussed topic loses its counted votes. Only a facilitator ticks one off, on the agenda of a meeting that's under way | |
| A topic that's found to have votes isn't withdrawn or retitled | Finding its votes |
| A vote's result never changes, and nor does a finished meeting | |
| Only a facilitator runs a meeting or lets someone in, and only they or its author edit a topic | That outsiders can't read a team's data |
| The list of topics, the turnout and your own votes don't depend on what's in anyone else's ballot | That no other query shows who voted for what, or who left their name off a topic |

That a team has a facilitator is checked on every call that could leave it without one. The compiler checks that only src/ballot_box.stet and the rules look inside a ballot. Nothing about the page is proved. The tests read its figures back, compare whole seasons of meetings with a plain model, and try races, stale screens, lost replies and crashes.

Votes and unsigned topics are hidden from the screens, and not from whoever runs the server, whose files record who made each change.

## Accounts
Anyone can create an account, unless share/joining.stet says otherwise. Staff can invite and disable people. Admins also give those roles, and can demote or disable each other.

## Stet's parts
The page uses the starter's look, extra/data_table for the history, icons, avatars, and the dialog, menu, tab, toast, tooltip and relative time widgets. It leaves out extra/sortable because the votes decide the order, the combobox because a team's members fit in a select, and shortcuts because there are too few commands.

## Putting it online
Stet's pages are experimental, and `stet doc KNOWN.pages` lists their known bugs.

For a hosting service, run `stet release --verify --target x86_64-linux-gnu` and then `stet deploy docker`, which adds a Dockerfile and out/backup. Ship everything in out/, and give it these settings. `stet doc DEPLOY BACKUPS` has the rest.
- HOST=0.0.0.0 serves other machines, and PORT is 8080 by default. HOSTS lists the names that people call it by, separated by commas, such as notes.example.com or a router's nas.lan or nas.fritz.box. The server refuses any other, apart from an address or a local name such as localhost.
- STET_BEHIND_PROXY=https says that a proxy in front of it handles TLS. With no proxy, as on a local network, set it to `none`. Passwords and cookies then travel unencrypted.
- DATA is the folder that it saves in, which has to be on a disk that lasts. After the first start, set DATA_THERE=1, so that it won't start empty if that disk is missing. Back it up with `out/backup --from FOLDER --to NEW_FOLDER`, and never with cp.
- ADMIN_EMAIL and ADMIN_PASSWORD add an admin. Use an address that's yours, since its mail can reset the password. If no admin can sign in, a new address adds another.
- SMTP is the mail relay's HOST:PORT, and SMTP_LOGIN is user:password@HOST if it needs a login. MAIL_FROM is the sender's address, and SITE_URL is where a mail's links lead.
