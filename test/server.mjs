// What the scripts share: starting the built server, and calling it.
import assert from "node:assert/strict"
import { spawn } from "node:child_process"
import { setTimeout as sleep } from "node:timers/promises"

const { PROGRAM, URL: address } = process.env
const login = { email: "admin@example.com", password: "a-long-test-password" }
let cookie = ""

// Returns the reply, even if it's a refusal.
export async function send(name, args) {
  const reply = await fetch(new URL(`/_calls/${name}`, address), {
    method: "POST",
    headers: { "content-type": "application/json", "idempotency-key": crypto.randomUUID(), cookie },
    body: JSON.stringify(args),
  })
  cookie ||= reply.headers.getSetCookie().map(line => line.split(";")[0]).join("; ")
  return { ok: reply.ok, status: reply.status, body: await reply.text() }
}

export async function call(name, args) {
  const { ok, status, body } = await send(name, args)
  assert.ok(ok, `${name} got ${status}: ${body}`)
  return body && JSON.parse(body)
}

export async function visit(path) {
  const page = await fetch(new URL(path, address), { headers: { cookie, accept: "text/html" } })
  assert.equal(page.status, 200, await page.text())
}

async function waitForServer() {
  for (let tries = 0; tries < 300; tries++) {
    if (await fetch(new URL("/healthz", address)).then(reply => reply.ok, () => false)) return
    await sleep(100)
  }
  assert.fail("the server didn't start")
}

// Runs a scene as the facilitator of a new team, and passes it the team's id.
export async function withTeam(scene) {
  const env = { ...process.env, ADMIN_EMAIL: login.email, ADMIN_PASSWORD: login.password }
  const server = spawn(PROGRAM, { env, stdio: "ignore", timeout: 300_000 })
  try {
    await waitForServer()
    await call("account/sign_in", login)
    await scene(await call("teams/start", { name: "Platform" }))
  } finally {
    server.kill()
  }
}
