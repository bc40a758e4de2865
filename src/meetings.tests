import server/scenarios
import ./helpers { Crew, only_facilitators, refusal }
import ./main { play }

with scenarios

test "only a facilitator plans the meeting" {
  play(() => {
    crew = Crew()
    expect refusal(crew.bo, crew.planning(Plan { allowance: 20 })) == only_facilitators
    expect crew.meeting().plan == Plan { slots: 3, allowance: 5 }
    crew.plan(Plan { slots: 2, allowance: 4 })
    expect crew.meeting().plan == Plan { slots: 2, allowance: 4 }
  })
}
