#!/usr/bin/env node
// Fills the built server with about ten years' interviews, loses the drive that has half of their
// copies, and reads back every list. It prints how long each took.
import assert from "node:assert/strict";
import { spawn } from "node:child_process";
import { randomUUID } from "node:crypto";
import { setTimeout as sleep } from "node:timers/promises";

const rounds = 200;
const perRound = 10;
const account = { email: "producer@example.com", password: "a-long-password" };
let cookie = "";

async function call(name, args = {}) {
  const reply = await fetch(`${process.env.URL}/_calls/${name}`, {
    method: "POST",
    headers: {
      "content-type": "application/json",
      "idempotency-key": randomUUID(),
      origin: process.env.URL,
      cookie,
    },
    body: JSON.stringify(args),
  });
  const body = await reply.text();
  assert(reply.ok, `${name}: ${reply.status} ${body}`);
  cookie ||= reply.headers.getSetCookie().map((line) => line.split(";")[0]).join("; ");
  return body && JSON.parse(body);
}

async function timed(name, args) {
  const start = performance.now();
  const result = await call(name, args);
  console.log(`${name}: ${Math.round(performance.now() - start)} ms`);
  return result;
}

async function waitForServer() {
  for (let tries = 0; tries < 300; tries++) {
    if (await fetch(`${process.env.URL}/healthz`).then((reply) => reply.ok, () => false)) return;
    await sleep(100);
  }
  assert.fail("the server didn't start");
}

async function addDevice(kind, label) {
  const place_id = await call("places/add", { name: `${label}'s place` });
  return call("devices/add", { kind, details: { label }, place_id });
}

async function noteSafely(card_id, drives) {
  const details = { title: "A ferry passenger", recorded_on: "2020-01-01" };
  const id = await call("interviews/add", { card_id, details });
  for (const drive_id of drives) await call("copies/record", { drive_id, interview_ids: [id] });
  const { copies } = await call("interviews/one", { id });
  for (const seen of copies) await call("copies/mark_good", { seen });
  return id;
}

async function main() {
  await waitForServer();
  await call("account/sign_in", account);
  const card_id = await addDevice("card", "SD 1");
  const [red, blue] = [await addDevice("drive", "Red"), await addDevice("drive", "Blue")];
  for (let round = 0; round < rounds; round++) {
    const noting = Array.from({ length: perRound }, () => noteSafely(card_id, [red, blue]));
    const ids = (await Promise.all(noting)).sort(); // as the card lists them
    const { contents } = await call("cards/one", { id: card_id });
    assert.deepEqual(contents.recordings.map((it) => it.id), ids);
    await call("cards/wipe", { seen: contents });
  }

  const total = rounds * perRound;
  assert.equal((await timed("risks/tally")).at_risk, 0);
  assert.equal((await timed("risks/forecast", { id: blue, whereabouts: "lost" })).length, total);
  await call("devices/mark_lost", { id: blue });
  assert.deepEqual(await timed("risks/tally"), { at_risk: total, without_card: total });
  assert.equal((await timed("risks/list")).length, total);
  assert.equal((await timed("risks/in_one_place")).length, total);
  assert.equal((await timed("catalog/list")).length, total);
  assert.equal((await timed("drives/one", { id: red })).copies.length, total);
  const [card] = await timed("cards/list");
  assert.equal(card.status, "empty");
  assert.equal(card.still_needed.length, perRound); // only its latest wipe
}

const env = { ...process.env, ADMIN_EMAIL: account.email, ADMIN_PASSWORD: account.password };
const server = spawn(process.env.PROGRAM, { env, stdio: "ignore", timeout: 300_000 });
await main().finally(() => server.kill());
