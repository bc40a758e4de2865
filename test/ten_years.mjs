#!/usr/bin/env -S flock --shared ${PROGRAM} node
// Runs ten years of fortnightly retros through the built server. Each gets five new topics and
// discusses one, so the board ends up far longer than a real team's.
// The lock keeps it from running beside play.sh.
import assert from "node:assert/strict"
import { call, visit, withTeam } from "./server.mjs"

const meetings = 260
const postsEach = 5

// Topic 1 gains a vote each time, and time always runs out on it.
async function holdMeeting(team_id, meeting) {
  const wording = { title: "A topic", details: "Some details. ".repeat(20) }
  let topic
  for (let i = 0; i < postsEach; i++) {
    topic = await call("topics/post", { team_id, wording, hides_author: false })
  }
  await call("votes/place", { team_id, meeting, topic: 1, title: wording.title, count: 1 })
  await call("votes/place", { team_id, meeting, topic, title: wording.title, count: 4 })
  await call("closing/close_voting", { team_id, number: meeting, seen: {} })
  await call("discussion/set_discussed", { team_id, meeting, topic, is_discussed: true })
  await call("discussion/finish", { team_id, meeting, ticked: [topic] })
}

await withTeam(async team_id => {
  for (let meeting = 1; meeting <= meetings; meeting++) await holdMeeting(team_id, meeting)

  const waiting = await call("topics/waiting", { team_id })
  assert.equal(waiting.length, meetings * (postsEach - 1))
  assert.deepEqual(waiting[0].tallies, Array(meetings).fill(1))
  assert.equal((await call("history/of_team", { team_id })).topics.length, meetings)

  // These have to look through every meeting.
  const { number, wording } = waiting.at(-1)
  const retitled = await call("topics/reword", { team_id, number, change: { was: wording, now: { ...wording, title: "Another" } } })
  await call("topics/withdraw", { team_id, number, seen: retitled })

  for (const screen of ["", "/history", `/history/${meetings}`, "/actions", "/members"]) {
    await visit(`/teams/${team_id}${screen}`)
  }
})
