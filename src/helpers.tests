// What the scenes share.
import calls { ExportCall, Seen }
import server/scenarios { TestClient }
import ./account { joined }
import ./model/team { TeamRole }
import ./teammates { Teammate }
import ./teams

// A team that Ann facilitates, with Bo and Cy as members.
pub data Crew { id: Text, ann: TestClient, bo: TestClient, cy: TestClient }

pub fn Crew.new() -> Crew {
  ann = joined("ann")
  id = ann.send(Server.teams.start("Platform"))
  crew = Crew { id, ann, bo: joined("bo"), cy: joined("cy") }
  crew.let_in(crew.bo, "bo")
  crew.let_in(crew.cy, "cy")
  crew
}

pub fn Crew.let_in(self, newcomer: TestClient, name: Str) {
  newcomer.send(Server.teammates.ask_to_join(@id))
  @ann.send(@giving_role(name, :member))
}

pub fn Crew.teammate(self, name: Str) -> Seen<Teammate> {
  everyone = @ann.send(Server.teammates.list(@id))
  Seen.of(everyone.first_where(it => it.name == name) else panic("not listed"))
}

pub fn Crew.giving_role(self, name: Str, role: TeamRole) -> ExportCall<()> {
  Server.teammates.set_role(@id, @teammate(name), role)
}

// Sends a call, and returns what the person is told if it's refused.
pub fn refusal<T: Owned + Copy>(person: TestClient, call: ExportCall<T>) -> Text? {
  _ = person.send(call) catch error { return error.message }
  none
}

pub const only_facilitators = "Only a facilitator can do that."
pub const only_members = "You aren't in that team."
