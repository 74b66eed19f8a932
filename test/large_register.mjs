#!/usr/bin/env node
// Fills the built server with about ten years' interviews, loses the drive that has half of their
// copies, and reads back every list. It then loses the other, writes everything off, and finds a
// drive again. It prints how long each took.
import assert from "node:assert/strict";
import { call, timed, withServer } from "./support/server.mjs";

const rounds = 200;
const perRound = 10;

async function addDevice(kind, label) {
  const place_id = await call("places/add", { name: `${label}'s place` });
  return call("devices/add", { kind, details: { label }, place_id });
}

async function noteSafely(card_id, drives) {
  const details = { title: "A ferry passenger", recorded_on: "2020-01-01" };
  const id = await call("interviews/add", { card_id, details });
  for (const drive_id of drives) await call("copies/record", { drive_id, interview_ids: [id] });
  const { copies } = await call("interviews/one", { id });
  for (const seen of copies) await call("copies/mark_good", { seen });
  return id;
}

async function main() {
  const card_id = await addDevice("card", "SD 1");
  const [red, blue] = [await addDevice("drive", "Red"), await addDevice("drive", "Blue")];
  for (let round = 0; round < rounds; round++) {
    const noting = Array.from({ length: perRound }, () => noteSafely(card_id, [red, blue]));
    const ids = (await Promise.all(noting)).sort(); // as the card lists them
    const { contents } = await call("cards/one", { id: card_id });
    assert.deepEqual(contents.recordings.map((it) => it.id), ids);
    await call("cards/wipe", { seen: contents });
  }

  const total = rounds * perRound;
  assert.equal((await timed("risks/tally")).at_risk, 0);
  assert.equal((await timed("risks/forecast", { id: blue, whereabouts: "lost" })).length, total);
  await call("devices/mark_lost", { id: blue });
  assert.deepEqual(await timed("risks/tally"), { at_risk: total, without_card: total });
  assert.equal((await timed("risks/list")).length, total);
  assert.equal((await timed("risks/in_one_place")).length, total);
  assert.equal((await timed("catalog/list")).length, total);
  assert.equal((await timed("drives/one", { id: red })).copies.length, total);
  const [card] = await timed("cards/list");
  assert.equal(card.status, "empty");
  assert.equal(card.still_needed.length, perRound); // only its latest wipe

  await call("devices/mark_lost", { id: red });
  const [last, ...others] = (await call("risks/list")).map(({ id }) => ({ id }));
  for (let at = 0; at < others.length; at += perRound) {
    await Promise.all(others.slice(at, at + perRound).map((it) => call("write_offs/add", it)));
  }
  await timed("write_offs/add", last);
  assert.deepEqual(await timed("risks/tally"), { at_risk: 0, without_card: 0 });
  assert.equal((await timed("risks/list")).filter((it) => it.written_off).length, total);
  const { unfixable } = await timed("plan/whole");
  assert.equal(unfixable.filter((it) => it.interview.is_written_off).length, total);
  await timed("write_offs/take_back", last);
  assert.deepEqual(await call("risks/tally"), { at_risk: 1, without_card: 1 });

  const { device: seen } = await call("drives/one", { id: red });
  await timed("devices/move", { seen, place_id: card.device.place.id });
  await call("devices/mark_lost", { id: red });
  assert.deepEqual(await call("risks/tally"), { at_risk: total, without_card: total });
}

await withServer(main);
