import server/scenarios { kill, start }
import ./helpers { Crew, only_facilitators, refusal }
import ./main { play }
import ./model/topic { Wording }
import ./votes

with scenarios

test "a left-over topic carries its votes through a restart, and new ones are added on top" {
  play(() => {
    crew = Crew()
    crew.plan(Plan { slots: 1 })
    crew.post(["Squeaky door", "Outage"])
    crew.bo.send(crew.voting(1, 2))
    crew.bo.send(crew.voting(2, 3))
    crew.hold_meeting(discussed: [2])
    kill()
    start([])

    crew.post(["Another outage"])
    expect crew.bo.send(Server.votes.mine(crew.id)).picks.is_empty()
    crew.bo.send(crew.voting(1, 2))
    crew.bo.send(crew.voting(3, 3))
    crew.ann.send(crew.closing())
    expect crew.agenda() == [(1, 4)]
    expect crew.results().left_over.map(it => it.topic.number) == [3]
  })
}

test "a topic keeps its votes if time runs out on it, or if its tick is taken back" {
  play(() => {
    crew = Crew()
    crew.post(["A", "B", "C"])
    for topic in 1..=3 { crew.bo.send(crew.voting(topic, 1)) }
    crew.ann.send(crew.closing())
    crew.ann.send(crew.ticking(1, true))
    crew.ann.send(crew.ticking(2, true))
    crew.ann.send(crew.ticking(2, false))
    crew.ann.send(crew.finishing([1]))
    crew.ann.send(crew.closing())
    expect crew.agenda() == [(2, 1), (3, 1)]
  })
}

test "only the topic that's next in line can be added, and only then ticked" {
  play(() => {
    crew = Crew()
    crew.plan(Plan { slots: 1 })
    crew.post(["A", "B", "C"])
    expect refusal(crew.ann, crew.ticking(1, true)) == "Close the voting first."
    crew.ann.send(crew.closing())
    expect refusal(crew.ann, crew.ticking(2, true)) == "That topic isn't on the agenda."
    expect refusal(crew.ann, Server.discussion.take_next(crew.id, 1, 3))
      == "That topic isn't next in line."
    for _ in 0..2 { crew.ann.send(Server.discussion.take_next(crew.id, 1, 2)) }
    expect crew.agenda() == [(1, 0), (2, 0)]

    expect refusal(crew.bo, Server.discussion.take_next(crew.id, 1, 3)) == only_facilitators
    expect refusal(crew.bo, crew.ticking(2, true)) == only_facilitators
    expect refusal(crew.bo, crew.finishing([])) == only_facilitators
    crew.ann.send(crew.ticking(2, true))
    crew.ann.send(crew.finishing([2]))
    expect crew.meeting().plan.slots == 1
  })
}

test "a screen that's out of date can't finish a meeting, or act on the next one" {
  play(() => {
    crew = Crew()
    crew.post(["A", "B"])
    (vote, closing, unticking) = (crew.voting(2, 1), crew.closing(), crew.ticking(1, false))
    crew.ann.send(closing)
    crew.ann.send(crew.ticking(1, true))
    expect crew.ann.send(crew.finishing([])) fails e and e.code == "changed_elsewhere"

    finishing = crew.finishing([1])
    crew.ann.send(finishing)
    for late in [finishing, unticking] {
      expect refusal(crew.ann, late) == "That retro has already finished."
    }

    for late in [vote, closing] {
      expect refusal(crew.ann, late) == "The voting for that retro has closed."
    }
  })
}

test "a discussed topic takes no more votes, and stays on the record" {
  play(() => {
    crew = Crew()
    crew.post(["A"])
    (rewording, withdrawing) = (crew.rewording(1, Wording { title: "B" }), crew.withdrawing(1))
    crew.hold_meeting(discussed: [1])
    discussed = "That topic has already been discussed."
    expect refusal(crew.bo, Server.votes.place(crew.id, 2, 1, Seen.of(Text("A")), 1)) == discussed
    expect refusal(crew.bo, rewording) == discussed and refusal(crew.bo, withdrawing) == discussed
  })
}
