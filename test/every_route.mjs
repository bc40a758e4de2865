#!/usr/bin/env -S flock --shared ${PROGRAM} node
// Fails if the access test leaves out a route, or someone who should be refused by one. `stet test`
// only notes that, but a release stops at a route that was never reached.
// The lock keeps it from running beside play.sh.
import assert from "node:assert/strict"
import { execFileSync } from "node:child_process"
import { readFileSync } from "node:fs"

const project = new URL("..", import.meta.url)
assert.doesNotMatch(readFileSync(new URL("src/access.tests", project), "utf8"), /:untested/, "a route is excused")

const command = ["test", "--only", "each route keeps users apart", "--json"]
const { summary } = JSON.parse(execFileSync("stet", command, { cwd: project, encoding: "utf8" }))
const gaps = summary
  .filter(row => row.label === "not_tested" && row.text.startsWith("src/access.tests"))
  .map(row => row.text.replace(/^\S+ |, since .*/gs, ""))

// The request that lets someone in can't be tried again once they've been removed, so a scene in
// src/teammates.tests has them try to give themselves a role.
assert.deepEqual(gaps, ["POST /_calls/teammates/set_role as gone-avocet"])
