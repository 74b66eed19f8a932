// Starts the built server for a script, and calls it as its producer.
import assert from "node:assert/strict";
import { spawn } from "node:child_process";
import { randomUUID } from "node:crypto";
import { setTimeout as sleep } from "node:timers/promises";

const account = { email: "producer@example.com", password: "a-long-password" };
let cookie = "";

export async function call(name, args = {}) {
  const reply = await fetch(`${process.env.URL}/_calls/${name}`, {
    method: "POST",
    headers: {
      "content-type": "application/json",
      "idempotency-key": randomUUID(),
      origin: process.env.URL,
      cookie,
    },
    body: JSON.stringify(args),
  });
  const body = await reply.text();
  assert(reply.ok, `${name}: ${reply.status} ${body}`);
  cookie ||= reply.headers.getSetCookie().map((line) => line.split(";")[0]).join("; ");
  return body && JSON.parse(body);
}

export async function timed(name, args) {
  const start = performance.now();
  const result = await call(name, args);
  console.log(`${name}: ${Math.round(performance.now() - start)} ms`);
  return result;
}

async function waitForServer() {
  for (let tries = 0; tries < 300; tries++) {
    if (await fetch(`${process.env.URL}/healthz`).then((reply) => reply.ok, () => false)) return;
    await sleep(100);
  }
  assert.fail("the server didn't start");
}

export async function withServer(script) {
  const env = { ...process.env, ADMIN_EMAIL: account.email, ADMIN_PASSWORD: account.password };
  const server = spawn(process.env.PROGRAM, { env, stdio: "ignore", timeout: 300_000 });
  try {
    await waitForServer();
    await call("account/sign_in", account);
    await script();
  } finally {
    server.kill();
  }
}
