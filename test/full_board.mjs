#!/usr/bin/env -S flock --shared ${PROGRAM} node
// Floods a board with the largest topics that are accepted, and then holds its retro.
// The lock keeps it from running beside play.sh.
import assert from "node:assert/strict"
import { call, send, visit, withTeam } from "./server.mjs"

// Each character takes four bytes, so this many topics wouldn't fit in one change to the store.
const flood = 6_000
const wording = { title: "😀".repeat(120), details: "😀".repeat(1_000) }
const notes = "😀".repeat(2_000)

await withTeam(async team_id => {
  const post = () => send("topics/post", { team_id, wording, hides_author: true })
  const vote = (topic, count) => call("votes/place", { team_id, meeting: 1, topic, title: wording.title, count })
  let posted = 0
  while (posted < flood && (await post()).ok) {
    await call("discussion/write_notes", { team_id, topic: ++posted, change: { was: "", now: notes } })

    // So that all the rest are held.
    if (posted === 1) await vote(1, 1)
  }

  assert.equal(posted, 2_000)
  assert.match((await post()).body, /The board is full/)

  await call("topics/open_for_votes", { team_id, number: posted, seen: wording })
  await vote(posted, 1)
  await vote(1, 0)
  await call("closing/close_voting", { team_id, number: 1, seen: {} })
  const { agenda, left_over } = await call("results/current", { team_id })
  assert.deepEqual(agenda.map(placing => placing.topic.number), [posted, 1, 2])
  assert.equal(left_over.length, posted - 3)

  await visit(`/teams/${team_id}`)
  await call("discussion/finish", { team_id, meeting: 1, ticked: [] })
  await call("discussion/write_notes", { team_id, topic: 1, change: { was: notes, now: "" } })
  await call("topics/withdraw", { team_id, number: 1, seen: wording })
  assert.ok((await post()).ok)
})
