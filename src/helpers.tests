// What the scenes share. A method such as `withdrawing` returns a call, for a test to send as
// anyone.
import calls { Edit, ExportCall, Seen }
import test_tabs { BrowserTab, css }
import server/scenarios { TestClient }
import ./account { joined }
import ./closing
import ./discussion
import ./groups { Heading }
import ./meetings { CurrentMeeting }
import ./model/meeting { Plan }
import ./model/team { TeamRole }
import ./model/topic { Wording }
import ./results { Results }
import ./teammates { Teammate }
import ./teams
import ./topics { ShownTopic }
import ./votes

// A team that Ann facilitates, with Bo and Cy as members.
pub data Crew { id: Text, ann: TestClient, bo: TestClient, cy: TestClient }

pub fn Crew.new() -> Crew {
  ann = joined("ann")
  id = ann.send(Server.teams.start("Platform"))
  crew = Crew { id, ann, bo: joined("bo"), cy: joined("cy") }
  crew.let_in(crew.bo, "bo")
  crew.let_in(crew.cy, "cy")
  crew
}

// The same three people, in a second team that has the same name.
pub fn Crew.another_team(self) -> Crew {
  other = Crew { ..self, id: @ann.send(Server.teams.start("Platform")) }
  other.let_in(@bo, "bo")
  other.let_in(@cy, "cy")
  other
}

pub fn Crew.board(self, person: TestClient) -> BrowserTab { person.open_tab("/teams/{@id}") }

pub fn Crew.asking_to_join(self) -> ExportCall<()> { Server.teammates.ask_to_join(@id) }

// They may have the same name as someone who is already in.
pub fn Crew.let_in(self, newcomer: TestClient, name: Str) {
  newcomer.send(@asking_to_join())
  everyone = @ann.send(Server.teammates.list(@id))
  applicant =
    everyone.first_where(it => it.name == name and it.role is :applicant) else panic("not asking")

  @ann.send(Server.teammates.set_role(@id, Seen.of(applicant), :member))
}

pub fn Crew.teammate(self, name: Str) -> Seen<Teammate> {
  everyone = @ann.send(Server.teammates.list(@id))
  Seen.of(everyone.first_where(it => it.name == name) else panic("not listed"))
}

pub fn Crew.id_of(self, name: Str) -> Text { @teammate(name).value.id }

pub fn Crew.giving_role(self, name: Str, role: TeamRole) -> ExportCall<()> {
  Server.teammates.set_role(@id, @teammate(name), role)
}

pub fn Crew.posting(self, title: Str, is_unsigned: Bool = false) -> ExportCall<Int> {
  Server.topics.post(@id, Wording { title }, is_unsigned)
}

// Posts topics, which are numbered from 1. They're Bo's, unless they're `by` someone else.
pub fn Crew.post(self, new_titles: [Str], by: TestClient? = none, is_unsigned: Bool = false) {
  for title in new_titles {
    _ = (by else @bo).send(@posting(title, is_unsigned: is_unsigned))
  }
}

// Bo posts them all, and there's room for one.
pub fn Crew.with_four_topics(self) -> Crew {
  @plan(Plan { slots: 1 })
  @post(["Flaky CI", "Long standups", "Red builds", "Slow tests"])
  self
}

pub fn Crew.waiting(self) -> List<ShownTopic> { @ann.send(Server.topics.waiting(@id)) }

pub fn Crew.wording(self, number: Int) -> Wording {
  @waiting().first_where(it => it.number == number)?.wording else panic("not waiting")
}

pub fn Crew.rewording(self, number: Int, wording: Wording) -> ExportCall<Wording> {
  Server.topics.reword(@id, number, Edit.of(@wording(number), wording))
}

pub fn Crew.withdrawing(self, number: Int) -> ExportCall<()> {
  Server.topics.withdraw(@id, number, Seen.of(@wording(number)))
}

pub fn Crew.opening(self, number: Int) -> ExportCall<()> {
  Server.topics.open_for_votes(@id, number, Seen.of(@wording(number)))
}

pub fn Crew.meeting(self) -> CurrentMeeting { @ann.send(Server.meetings.current(@id)) }

// The board's cards, oldest first, each as its topics' numbers.
pub fn Crew.cards(self) -> List<List<Int>> {
  topics = @waiting()
  topics
    .filter(it => it.lead == it.number)
    .map(lead => topics.filter(it => it.lead == lead.number).map(it => it.number))
}

pub fn Crew.group_shown(self, topic: Int) -> Seen<List<Heading>> {
  topics = @waiting()
  lead = topics.first_where(it => it.number == topic)?.lead else panic("not waiting")
  group = topics.filter(it => it.lead == lead)
  Seen.of(group.map(it => Heading { number: it.number, title: it.wording.title }))
}

pub fn Crew.merging(self, first: Int, second: Int) -> ExportCall<()> {
  meeting = @meeting().number
  Server.groups.merge(@id, meeting, first, second, @group_shown(first), @group_shown(second))
}

pub fn Crew.merge(self, first: Int, second: Int) { @ann.send(@merging(first, second)) }

pub fn Crew.splitting(self, topic: Int) -> ExportCall<()> {
  Server.groups.split(@id, @meeting().number, topic, @group_shown(topic))
}

pub fn Crew.split(self, topic: Int) { @ann.send(@splitting(topic)) }

pub fn Crew.planning(self, plan: Plan) -> ExportCall<Plan> {
  current = @meeting()
  Server.meetings.set_plan(@id, current.number, Edit.of(current.plan, plan))
}

pub fn Crew.plan(self, plan: Plan) { _ = @ann.send(@planning(plan)) }

pub fn Crew.voting(self, topic: Int, count: Int) -> ExportCall<()> {
  Server.votes.place(@id, @meeting().number, topic, Seen.of(Text(@wording(topic).title)), count)
}

pub fn Crew.closing(self) -> ExportCall<()> {
  current = @meeting()
  Server.closing.close_voting(@id, current.number, Seen.of(current.plan))
}

pub fn Crew.results(self) -> Results {
  @ann.send(Server.results.of_meeting(@id, @meeting().number))
}

// The current agenda, as each topic's number and total.
pub fn Crew.agenda(self) -> List<(Int, Int)> {
  @results().agenda.map(it => (it.lead.number, it.total))
}

pub fn Crew.ticking(self, topic: Int, is_discussed: Bool) -> ExportCall<()> {
  Server.discussion.set_discussed(@id, @meeting().number, topic, is_discussed)
}

pub fn Crew.finishing(self, discussed: List<Int>) -> ExportCall<()> {
  Server.discussion.finish(@id, @meeting().number, Seen.of(discussed))
}

pub fn Crew.hold_meeting(self, discussed: List<Int> = []) {
  @ann.send(@closing())
  for topic in discussed { @ann.send(@ticking(topic, true)) }
  @ann.send(@finishing(discussed))
}

// Sends a call, and returns what the person is told if it's refused.
pub fn refusal<T: Owned + Copy>(person: TestClient, call: ExportCall<T>) -> Text? {
  _ = person.send(call) catch error { return error.message }
  none
}

// The titles on the screen, with a "+" before each that's a row inside the card above it.
pub fn titles(tab: BrowserTab) -> List<Text> {
  rows = tab.texts(css(".merged h4"))
  tab.texts(css(".topic h3, .topic h4")).map(it => if rows.has(it) { "+ {it}" } else { copy it })
}

// What the voting board's "Posted by" menu lists.
pub fn offers(tab: BrowserTab) -> List<Text> {
  tab.click("Posted by")
  listed = tab.texts(css("[role=option]"))
  tab.press("escape")
  listed
}

pub fn choose_poster(tab: BrowserTab, offer: Str) {
  tab.click("Posted by")
  tab.click(css("[role=option]", text: offer))
}

pub fn chosen_poster(tab: BrowserTab) -> Text { tab.texts(css(".chosen")).join("") }

// What the groups' cards say of their carried votes, and of the reader's.
pub fn group_votes(tab: BrowserTab) -> List<Text> { tab.texts(css(".group-votes span:not(.dots)")) }

// What each notice that can be dismissed says.
pub fn notices(tab: BrowserTab) -> List<Text> {
  tab.screen().lines().filter_map(line => Text(try line.strip_suffix(" [Dismiss]")))
}

// This leaves out each screen's first line, which is its address.
pub fn expect_alike(one: BrowserTab, other: BrowserTab) {
  expect one.screen().lines()[1..] == other.screen().lines()[1..]
}

pub const only_facilitators = "Only a facilitator can do that."
pub const only_members = "You aren't in that team."
pub const sharing_switch = "Hide my votes and which unsigned topics are mine, for screen sharing"

pub const was_on_agenda =
  "This topic has been on an agenda, so its title has to stay. You can edit the details."
