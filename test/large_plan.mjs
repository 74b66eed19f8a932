#!/usr/bin/env node
// Plans for 2,000 interviews at risk, 20 drives and 5 places, on the built server, and then does
// the whole plan. Every drive starts in one place, and every pair of drives shares an interview, so
// there are many carries to weigh. It then does so again, with room on just two drives. COPIES says
// how many drives each interview is on.
import assert from "node:assert/strict";
import { call, timed, withServer } from "./support/server.mjs";

const total = 2000;
const copiesEach = Number(process.env.COPIES ?? 2);
const range = (size) => Array.from({ length: size }, (_, i) => i);

async function inBatches(items, action) {
  const results = [];
  for (let at = 0; at < items.length; at += 20) {
    results.push(...(await Promise.all(items.slice(at, at + 20).map(action))));
  }
  return results;
}

function addDevices(kind, count, place_id) {
  const add = (i) => call("devices/add", { kind, details: { label: `${kind} ${i}` }, place_id });
  return inBatches(range(count), add);
}

// The quickest of three counts, since the gate runs other scripts beside this one.
async function planWithinASecond() {
  let [plan, quickest] = [null, Infinity];
  for (let tries = 0; tries < 3; tries++) {
    const start = performance.now();
    plan = await call("plan/whole");
    quickest = Math.min(quickest, performance.now() - start);
  }
  console.log(`plan/whole, with ${plan.carries.length} carries: ${Math.round(quickest)} ms`);
  assert(quickest < 1000, `the plan took ${quickest} ms`);
  return plan;
}

async function fill() {
  const places = await inBatches(range(5), (i) => call("places/add", { name: `Place ${i}` }));
  const drives = await addDevices("drive", 20, places[0]);
  const cards = await addDevices("card", 40, places[0]);
  const ids = await inBatches(range(total), (i) => {
    const details = { title: `Passenger ${i}`, recorded_on: "2020-01-01" };
    return call("interviews/add", { card_id: cards[i % cards.length], details });
  });
  return { places, drives, cards, ids };
}

// Interview i is on drive i % 20, and on a run of the others that begins somewhere else each time.
function isOnDrive(i, drive) {
  const distance = (drive - (i % 20) + 20) % 20;
  return distance === 0 || (distance + Math.floor(i / 20)) % 19 < copiesEach - 1;
}

async function follow(plan) {
  for (const { drive, to } of plan.carries) {
    await call("devices/move", { seen: drive, place_id: to.id });
  }
  for (const { drive, interviews } of plan.copies) {
    await call("copies/record", { drive_id: drive.id, interview_ids: interviews.map((it) => it.id) });
  }
  for (const { drive, listens } of plan.listens) {
    const ids = listens.map((it) => it.interview.id);
    await inBatches(await call("interviews/several", { ids }), ({ copies }) =>
      call("copies/mark_good", { seen: copies.find((it) => it.drive.id === drive.id) }),
    );
  }
}

// Brings the drives back to one place, apart from the last. Only the last two have room, so an
// interview with no copy needs both, in different places.
async function runShortOfRoom(places, drives, card_id) {
  for (const seen of await call("devices/list", { kind: "drive" })) {
    await call("devices/move", { seen, place_id: places[seen.id === drives.at(-1) ? 1 : 0] });
  }
  for (const id of drives.slice(0, -2)) await call("marks/set", { id, mark: "full", is_on: true });
  await inBatches(range(total - (await call("risks/tally")).at_risk), (i) => {
    const details = { title: `Latecomer ${i}`, recorded_on: "2020-01-02" };
    return call("interviews/add", { card_id, details });
  });
}

await withServer(async () => {
  const { places, drives, cards, ids } = await fill();
  const uncopied = await planWithinASecond();
  assert.equal(uncopied.listens.flatMap((job) => job.listens).length, total);
  assert.equal(uncopied.unfixable.length, total); // since no drive is in a second place

  for (const [drive, drive_id] of drives.entries()) {
    await call("copies/record", { drive_id, interview_ids: ids.filter((_, i) => isOnDrive(i, drive)) });
  }
  assert.equal((await timed("risks/tally")).at_risk, total);
  const plan = await planWithinASecond();
  const copiesSaved = plan.carries.reduce((sum, carry) => sum + carry.saved.copies, 0);
  assert.equal(copiesSaved + plan.copies.flatMap((job) => job.interviews).length, total);
  assert.equal(Object.keys(await timed("plan/savings")).length, copiesSaved);
  assert.equal((await timed("interviews/several", { ids })).length, total);

  await follow(plan);
  assert.equal((await call("risks/tally")).at_risk, 0);
  assert.deepEqual(Object.values(await planWithinASecond()).flat(), []);

  await runShortOfRoom(places, drives, cards[0]);
  assert.equal((await call("risks/tally")).at_risk, total);
  const tight = await planWithinASecond();
  assert.deepEqual(tight.unfixable, []);
  await follow(tight);
  assert.equal((await call("risks/tally")).at_risk, 0);
});
