#!/usr/bin/env node
// Runs ten years of fortnightly retros through the built server. Each gets five new topics and
// discusses one, so the board ends up far longer than a real team's.
import assert from "node:assert/strict"
import { spawn } from "node:child_process"
import { setTimeout as sleep } from "node:timers/promises"

const meetings = 260
const postsEach = 5
const { PROGRAM, URL: address } = process.env
const login = { email: "admin@example.com", password: "a-long-test-password" }
let cookie = ""

async function call(name, args) {
  const reply = await fetch(new URL(`/_calls/${name}`, address), {
    method: "POST",
    headers: { "content-type": "application/json", "idempotency-key": crypto.randomUUID(), cookie },
    body: JSON.stringify(args),
  })
  const body = await reply.text()
  assert.ok(reply.ok, `${name} got ${reply.status}: ${body}`)
  cookie ||= reply.headers.getSetCookie().map(line => line.split(";")[0]).join("; ")
  return body && JSON.parse(body)
}

async function waitForServer() {
  for (let tries = 0; tries < 300; tries++) {
    if (await fetch(new URL("/healthz", address)).then(reply => reply.ok, () => false)) return
    await sleep(100)
  }
  assert.fail("the server didn't start")
}

// Topic 1 gains a vote each time, and time always runs out on it.
async function holdMeeting(team_id, meeting) {
  const wording = { title: "A topic", details: "Some details. ".repeat(20) }
  let topic
  for (let i = 0; i < postsEach; i++) {
    topic = await call("topics/post", { team_id, wording, hides_author: false })
  }
  await call("votes/place", { team_id, meeting, topic: 1, title: wording.title, count: 1 })
  await call("votes/place", { team_id, meeting, topic, title: wording.title, count: 4 })
  await call("meetings/close_voting", { team_id, number: meeting, seen: {} })
  await call("discussion/set_discussed", { team_id, meeting, topic, is_discussed: true })
  await call("discussion/finish", { team_id, meeting, ticked: [topic] })
}

const env = { ...process.env, ADMIN_EMAIL: login.email, ADMIN_PASSWORD: login.password }
const server = spawn(PROGRAM, { env, stdio: "ignore", timeout: 300_000 })
try {
  await waitForServer()
  await call("account/sign_in", login)
  const team_id = await call("teams/start", { name: "Platform" })
  for (let meeting = 1; meeting <= meetings; meeting++) await holdMeeting(team_id, meeting)

  const waiting = await call("topics/waiting", { team_id })
  assert.equal(waiting.length, meetings * (postsEach - 1))
  assert.deepEqual(waiting[0].tallies, Array(meetings).fill(1))
  assert.equal((await call("history/of_team", { team_id })).topics.length, meetings)

  for (const screen of ["", "/history", `/history/${meetings}`, "/actions", "/members"]) {
    const page = await fetch(new URL(`/teams/${team_id}${screen}`, address), {
      headers: { cookie, accept: "text/html" },
    })
    assert.equal(page.status, 200, await page.text())
  }
} finally {
  server.kill()
}
