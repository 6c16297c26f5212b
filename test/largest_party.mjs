#!/usr/bin/env node
// Runs the largest input through the built server: a year's season, 2,000 households, and a party of
// 1,000 guests with the longest names. The party is booked and canceled ten times, one guest is
// renamed, and its day is closed. It's moved ten times. It comes today, and each guest's tick is taken
// back. Last, every household waits for one day, and one cancellation lets in 1,000 parties, and then
// the largest party.
import assert from "node:assert/strict";
import { spawn } from "node:child_process";
import { setTimeout as sleep } from "node:timers/promises";

const { PROGRAM, URL: site } = process.env;
const manager = { email: "manager@example.com", password: "a-long-password" };
let cookie = "";

async function call(name, args = {}) {
  const reply = await fetch(new URL(`/_calls/${name}`, site), {
    method: "POST",
    headers: { "content-type": "application/json", origin: new URL(site).origin, cookie },
    body: JSON.stringify(args),
    signal: AbortSignal.timeout(30_000),
  });
  const body = await reply.text();
  assert.equal(reply.status, 200, `${name}: ${body}`);
  cookie = reply.headers.getSetCookie().map((line) => line.split(";")[0]).join("; ") || cookie;
  return JSON.parse(body);
}

async function waitForServer() {
  for (let attempt = 0; attempt < 300; attempt++) {
    if (await fetch(new URL("/healthz", site)).then((reply) => reply.ok, () => false)) return;
    await sleep(100);
  }
  assert.fail("The server didn't start.");
}

const start = new Date();
const daysFromNow = (count) => new Date(start.getTime() + count * 86_400_000).toISOString().slice(0, 10);

// It's daytime at the pool, so its date is UTC's and can't change while this runs.
const time_zone = start.getUTCHours() < 12 ? "Asia/Dhaka" : "America/Chicago";

async function openPool() {
  await call("account/sign_in", manager);
  const pricing = { daily_limit: 1000, steps: [{ after: 1, points: 100 }] };
  const terms = { opens: daysFromNow(0), closes: daysFromNow(365), time_zone, pricing };
  await call("seasons/start", { terms });

  const households = Array.from({ length: 2000 }, (_, i) => `Household ${i}`).join("\n");
  await call("households/add", { names: households, allowance: 100_000 });
  const [household] = await call("households/list");
  await moveInto(household);
}

async function moveInto(household) {
  const [me] = await call("people/list");
  const edited = { was: me.standing, now: { ...me.standing, household_id: household.id } };
  await call("people/set_standing", { id: me.id, edited });
}

const cost = 1 + 999 * 100;
const names = Array.from({ length: 1000 }, (_, i) => `${i} `.padEnd(100, "泳"));

async function fillAndEmptyDay(date) {
  for (let round = 0; round < 10; round++) {
    assert.equal(await call("booking/book", { date, names, points_shown: cost }), cost);
    const { entries } = await call("gate/roster", { asked: date });
    assert.equal(await call("guests/cancel", { seen: entries.map(({ id, name }) => ({ id, name })) }), cost);
  }

  await call("booking/book", { date, names, points_shown: cost });
  const [{ id, name }] = (await call("gate/roster", { asked: date })).entries;
  const now = "İ".repeat(100);
  assert.equal(await call("guests/rename", { id, edited: { was: name, now } }), now);

  await call("closures/close", { date, seen_count: 1000, reason: "Storm" });
  const { points_left, closings } = await call("guests/ours");
  assert.equal(points_left, 100_000);
  assert.deepEqual(closings, [{ date, reason: "Storm" }]);
  assert.equal((await call("calendar/season")).days.length, 366);
}

async function moveDayByDay(first) {
  await call("booking/book", { date: daysFromNow(first), names, points_shown: cost });
  for (let day = first; day < first + 10; day++) {
    const [from, date] = [daysFromNow(day), daysFromNow(day + 1)];
    assert.equal((await call("moving/repeats", { date: from })).length, 1000);
    const { entries } = await call("gate/roster", { asked: from });
    const seen = entries.map(({ id, name }) => ({ id, name })).reverse();
    assert.deepEqual(await call("moving/move", { seen, date, points_shown: cost }), { returned: cost, charged: cost });
    assert.deepEqual((await call("gate/roster", { asked: date })).entries.map((entry) => entry.name), names);
  }

  await cancelEveryone(daysFromNow(first + 10));
}

async function takeEveryTickBack(date) {
  await call("booking/book", { date, names, points_shown: cost });
  for (const { id, name } of (await call("gate/roster", { asked: date })).entries) {
    for (const has_arrived of [true, false]) await call("gate/set_arrived", { id, name, has_arrived });
  }

  const lines = await call("guests/ticks_taken_back", { date });
  assert.deepEqual(lines.map((line) => line.name).sort(), [...names].sort());
  assert.equal((await call("guests/ours")).guests.filter((guest) => guest.shows_tick_taken_back).length, 1000);
}

async function cancelEveryone(date) {
  const { entries } = await call("gate/roster", { asked: date });
  await call("guests/cancel", { seen: entries.map(({ id, name }) => ({ id, name })) });
}

async function waitForFullDay(date) {
  const [, host, largest, ...others] = await call("households/list");
  await moveInto(host);
  await call("booking/book", { date, names, points_shown: cost });
  for (const [i, household] of others.entries()) {
    if (i === 1000) {
      await moveInto(largest);
      await call("waiting/join", { date, names, ceiling: cost });
    }
    await moveInto(household);
    await call("waiting/join", { date, names: [names[i % 1000]], ceiling: 100 });
  }

  assert.equal((await call("waiting/on_day", { date })).length, 1998);
  await cancelEveryone(date);
  assert.deepEqual((await call("gate/roster", { asked: date })).entries.map((entry) => entry.name), names);

  await moveInto(largest);
  const [party] = (await call("guests/ours")).waiting;
  assert.deepEqual([party.turn, party.out_of], [1, 998]);
  await cancelEveryone(date);
  assert.equal((await call("guests/ours")).points_left, 100_000 - cost);

  const { terms } = await call("seasons/current");
  await call("seasons/change", { edited: { was: terms, now: { ...terms, time_zone: "UTC" } } });
  assert.equal((await call("calendar/season")).days.find((day) => day.date === date).waiting, 997);
  await call("closures/close", { date, seen_count: 1000, reason: "Storm" });
  assert.deepEqual(await call("waiting/on_day", { date }), []);
}

const env = { ...process.env, ADMIN_EMAIL: manager.email, ADMIN_PASSWORD: manager.password };
const server = spawn(PROGRAM, { env, stdio: "inherit" });
try {
  await waitForServer();
  await openPool();
  await fillAndEmptyDay(daysFromNow(7));
  await moveDayByDay(20);
  await takeEveryTickBack(daysFromNow(0));
  await waitForFullDay(daysFromNow(8));
} finally {
  server.kill();
}
