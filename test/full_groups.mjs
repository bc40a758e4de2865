#!/usr/bin/env -S flock --shared ${PROGRAM} node
// Merges a full board of the largest topics into the largest groups, and discusses half of them.
// The lock keeps it from running beside play.sh.
import assert from "node:assert/strict"
import { call, send, visit, withTeam } from "./server.mjs"

const wording = { title: "😀".repeat(120), details: "😀".repeat(1_000) }
const notes = "😀".repeat(2_000)
const plan = { slots: 50, allowance: 20 }

const range = (first, size) => Array.from({ length: size }, (_, i) => first + i)
const shown = numbers => numbers.map(number => ({ number, title: wording.title }))
const groups = range(0, 100).map(i => range(20 * i + 1, 20))

await withTeam(async team_id => {
  const post = () => send("topics/post", { team_id, wording, hides_author: true })
  const merging = (ours, theirs) => (
    { team_id, meeting: 1, first: ours[0], second: theirs[0], first_seen: shown(ours), second_seen: shown(theirs) }
  )

  for (const group of groups) {
    for (const [before, topic] of group.entries()) {
      assert.ok((await post()).ok)
      await call("discussion/write_notes", { team_id, topic, change: { was: "", now: notes } })
      if (before > 0) await call("groups/merge", merging([topic], group.slice(0, before)))
    }
  }

  assert.match((await post()).body, /The board is full/)
  assert.match((await send("groups/merge", merging(groups[0], groups[1]))).body, /up to 20 topics/)

  await call("meetings/set_plan", { team_id, number: 1, change: { was: {}, now: plan } })
  for (const topic of groups[99]) {
    await call("votes/place", { team_id, meeting: 1, topic, title: wording.title, count: 1 })
  }
  await visit(`/teams/${team_id}`)

  await call("closing/close_voting", { team_id, number: 1, seen: plan })
  const { agenda, left_over } = await call("results/current", { team_id })
  const numbers = placing => [placing.topic, ...placing.merged].map(topic => topic.number)
  assert.deepEqual([...agenda, ...left_over].map(numbers), [groups[99], ...groups.slice(0, 99)])
  assert.deepEqual(agenda.map(placing => placing.total), [20, ...Array(49).fill(0)])

  const ticked = agenda.map(placing => placing.topic.number)
  for (const topic of ticked) {
    await call("discussion/set_discussed", { team_id, meeting: 1, topic, is_discussed: true })
  }
  await call("discussion/finish", { team_id, meeting: 1, ticked })
  assert.equal((await call("topics/waiting", { team_id })).length, 1_000)
  assert.equal((await call("history/of_team", { team_id })).topics.length, 50)

  await call("groups/split", { team_id, meeting: 2, topic: groups[98][0], seen: shown(groups[98]) })
  for (const screen of ["", "/history", "/history/1"]) await visit(`/teams/${team_id}${screen}`)
})
