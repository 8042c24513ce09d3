#!/usr/bin/env node
// Plays the largest contest on the built server: 12 levels and 300 sets, with several chemists who
// all warm up and make the longest run at once. Then every set that they were given is struck.
import assert from "node:assert/strict";
import { spawn } from "node:child_process";
import { setTimeout as sleep } from "node:timers/promises";

const password = "a-long-password";
const settings = { ADMIN_EMAIL: "admin@example.com", ADMIN_PASSWORD: password, SMTP: "log" };
const server = spawn(process.env.PROGRAM, { env: { ...process.env, ...settings }, timeout: 120_000 });
let log = "";
for (const stream of [server.stdout, server.stderr]) stream.on("data", (text) => (log += text));

async function logged(pattern) {
  for (let tries = 0; tries < 600; tries++) {
    if (pattern.test(log)) return log.match(pattern);
    await sleep(50);
  }
  throw new Error(`The server never logged ${pattern}:\n${log}`);
}

async function post(name, args, cookie = "") {
  const headers = { "content-type": "application/json", cookie };
  const request = { method: "POST", headers, body: JSON.stringify(args) };
  const reply = await fetch(new URL(`/_calls/${name}`, process.env.URL), request);
  const body = await reply.text();
  assert.equal(reply.status, 200, `${name}: ${body}`);
  return { result: JSON.parse(body), cookies: reply.headers.getSetCookie() };
}

// Returns a function that makes calls as that person.
async function signIn(email) {
  const { cookies } = await post("account/sign_in", { email, password });
  const cookie = cookies.map((line) => line.split(";")[0]).join("; ");
  return async (name, args) => (await post(name, args, cookie)).result;
}

async function invite(steward, name) {
  const email = `${name}@example.com`;
  await steward("people/invite", { name, email, role: "chemist" });
  const [, code] = await logged(new RegExp(`to "${email}"[^]*?reset#(\\w+)"`));
  await post("reset/set_password", { code, password });
  return signIn(email);
}

async function openContest(steward) {
  const ladder = { levels: 12, strongest: 1_000_000, factor: 10, miss_limit: 10 };
  const setup = { title: "Marathon", material: "Geosmin", briefing: "", ladder };
  const id = await steward("contests/create", { setup });
  assert.equal(await steward("planning/fill", { id, per_level: 25 }), 300);
  const sets = await steward("sets/list", { id });
  for (let level = 1; level <= 12; level++) {
    const planned = sets.filter((set) => set.recipe.level === level);
    const seen = { material: setup.material, ladder, sets: planned };
    await steward("planning/mark_poured", { id, level, seen });
  }
  await steward("stages/open", { id, seen: setup });
  return { id, sets };
}

// The chemist misses a warm-up (w), misses nine times on level 1, passes every level, is spared all the
// way back down, and climbs again to pass the top a second time.
async function makeLongestRun(chemist, { id, sets }) {
  const answers = "+-".repeat(9) + "++".repeat(12) + "+-".repeat(11) + "++".repeat(12);
  for (const answer of "w" + answers) {
    await chemist(answer === "w" ? "runs/take_warm_up" : "runs/take_set", { id });
    const { number } = (await chemist("runs/mine", { id })).situation.sniffing;
    const { odd, first_match } = sets[number - 1].recipe;
    const choice = answer === "+" ? odd : first_match;
    await chemist("runs/answer", { id, set_number: number, choice });
  }
}

// Returns how many misses that gave back.
async function strikeEveryUsedSet(steward, id) {
  let misses = 0;
  for (const { set } of await steward("tallies/list", { id })) {
    if (set.times_handed_out === 0) continue;
    const seen = await steward("striking/preview", { id, number: set.number });
    assert.equal(seen.runs, 0);
    await steward("striking/strike", { id, number: set.number, seen, reason: "spoiled" });
    misses += seen.misses;
  }
  return misses;
}

try {
  await logged(/listening on/);
  const steward = await signIn(settings.ADMIN_EMAIL);
  const contest = await openContest(steward);
  const chemists = [];
  for (const name of ["ann", "bo", "cy", "di", "ed"]) chemists.push(await invite(steward, name));
  await Promise.all(chemists.map((chemist) => makeLongestRun(chemist, contest)));

  const standings = await steward("standings/list", { id: contest.id });
  assert.deepEqual(standings.map((it) => [it.place, it.score.passed_twice]), Array(5).fill([1, 12]));
  const runs = await steward("watching/everyone", { id: contest.id });
  assert.deepEqual(runs.map(({ run }) => run.trials.length), Array(5).fill(88));

  const tallies = await steward("tallies/list", { id: contest.id });
  assert.equal(tallies.flatMap((it) => it.vials).reduce((sum, it) => sum + it.times_chosen, 0), 5 * 88);
  assert.equal(await strikeEveryUsedSet(steward, contest.id), 5 * 9);
  assert.deepEqual(await steward("standings/list", { id: contest.id }), standings);
  const struck = await chemists[0]("striking/list", { id: contest.id });
  assert.equal(struck.length, tallies.filter((it) => it.set.times_handed_out > 0).length);
} finally {
  server.kill();
}
