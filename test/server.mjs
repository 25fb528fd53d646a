// Runs the built server for a script, which is given its path.
import assert from "node:assert/strict";
import { spawn } from "node:child_process";
import { once } from "node:events";
import { cpSync, mkdtempSync, rmSync } from "node:fs";
import { createServer } from "node:net";
import { tmpdir } from "node:os";
import { setTimeout as sleep } from "node:timers/promises";

const password = "a-long-password";
const port = await freePort();
const origin = `http://127.0.0.1:${port}`;
let log = "";

async function freePort() {
  const probe = createServer().listen(0, "127.0.0.1");
  await once(probe, "listening");
  const { port } = probe.address();
  await once(probe.close(), "close");
  return port;
}

async function waitFor(attempt) {
  for (let tries = 0; tries < 300; tries++) {
    const found = await attempt();
    if (found) return found;
    await sleep(100);
  }
  assert.fail(`Timed out. The server logged:\n${log}`);
}

// Returns a function that makes calls, and keeps the cookies that they set.
function client() {
  let cookie = "";
  return async (name, args) => {
    const reply = await fetch(`${origin}/_calls/${name}`, {
      method: "POST",
      headers: { "content-type": "application/json", origin, cookie },
      body: JSON.stringify(args),
    });
    const body = await reply.text();
    assert(reply.ok, `${name}: ${body}`);
    cookie = reply.headers.getSetCookie().map(line => line.split(";")[0]).join("; ") || cookie;
    return body && JSON.parse(body);
  };
}

export async function joined(name) {
  const [reader, since] = [client(), log.length];
  const details = { name, email: `${name}@example.com`, password };
  await reader("account/join", details);
  const [, code] = await waitFor(() => log.slice(since).match(/Your code to join"\nmail: +(\S+)\n/));
  await reader("account/join", { ...details, code });
  return reader;
}

export async function signedIn(name) {
  const member = client();
  await member("account/sign_in", { email: `${name}@example.com`, password });
  return member;
}

// The server starts on a copy of the folder `savedData`, or else on nothing.
export async function withServer(play, savedData) {
  const folder = mkdtempSync(`${tmpdir()}/reading-`);
  if (savedData) cpSync(savedData, `${folder}/data`, { recursive: true });
  const server = spawn(process.argv[2], {
    env: { PORT: port, DATA: `${folder}/data`, SMTP: "log", ADMIN_EMAIL: "admin@example.com", ADMIN_PASSWORD: password },
    timeout: 120_000,
  });
  const stopped = once(server, "exit");
  for (const stream of [server.stdout, server.stderr]) stream.on("data", text => (log += text));
  try {
    await waitFor(() => fetch(`${origin}/healthz`).then(reply => reply.ok, () => false));
    await play();
  } finally {
    server.kill();
    await stopped;
    rmSync(folder, { recursive: true });
  }
}
