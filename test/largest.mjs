// One reader logs 200 books for 50 prompts, with every text at its longest. The 50th book moves all
// 49 earlier ones, and the rest are spares that tick every prompt.
import assert from "node:assert/strict";
import { spawn } from "node:child_process";
import { once } from "node:events";
import { mkdtempSync, rmSync } from "node:fs";
import { createServer } from "node:net";
import { tmpdir } from "node:os";
import { setTimeout as sleep } from "node:timers/promises";

const password = "a-long-password";
const port = await freePort();
const origin = `http://127.0.0.1:${port}`;
const folder = mkdtempSync(`${tmpdir()}/largest-`);
const server = spawn(process.argv[2], {
  env: { PORT: port, DATA: `${folder}/data`, SMTP: "log", ADMIN_EMAIL: "admin@example.com", ADMIN_PASSWORD: password },
  timeout: 120_000,
});
const stopped = once(server, "exit");
let log = "";
for (const stream of [server.stdout, server.stderr]) stream.on("data", text => (log += text));

async function freePort() {
  const probe = createServer().listen(0, "127.0.0.1");
  await once(probe, "listening");
  const { port } = probe.address();
  await once(probe.close(), "close");
  return port;
}

async function waitFor(attempt) {
  for (let tries = 0; tries < 300; tries++) {
    const found = await attempt();
    if (found) return found;
    await sleep(100);
  }
  assert.fail(`Timed out. The server logged:\n${log}`);
}

// Returns a function that makes calls, and keeps the cookies that they set.
function client() {
  let cookie = "";
  return async (name, args) => {
    const reply = await fetch(`${origin}/_calls/${name}`, {
      method: "POST",
      headers: { "content-type": "application/json", origin, cookie },
      body: JSON.stringify(args),
    });
    const body = await reply.text();
    assert(reply.ok, `${name}: ${body}`);
    cookie = reply.headers.getSetCookie().map(line => line.split(";")[0]).join("; ") || cookie;
    return body && JSON.parse(body);
  };
}

async function joinedReader() {
  const reader = client();
  const details = { name: "Ann", email: "ann@example.com", password };
  await reader("account/join", details);
  const [, code] = await waitFor(() => log.match(/Your code to join"\nmail: +(\S+)\n/));
  await reader("account/join", { ...details, code });
  return reader;
}

const long = (start, length) => `${start} `.padEnd(length, "書");
const prompts = Array.from({ length: 50 }, (_, i) => i + 1);

try {
  await waitFor(() => fetch(`${origin}/healthz`).then(reply => reply.ok, () => false));
  const [librarian, reader] = [client(), await joinedReader()];
  await librarian("account/sign_in", { email: "admin@example.com", password });

  const details = { title: "Largest", first_day: "2020-01-01", last_day: "2020-12-31" };
  const id = await librarian("manage/create", { details });
  for (const n of prompts) await librarian("prompts/add", { id, wording: { text: long(n, 100), hint: long(n, 200) } });
  await librarian("manage/open", { id, seen: await librarian("manage/get", { id }) });

  for (let n = 1; n <= 200; n++) {
    const ticks = n < 50 ? [n, n + 1] : n === 50 ? [1] : prompts;
    const entry = { title: long(n, 150), author: long(n, 100), note: long(n, 500), finished_on: "2020-06-01", ticks };
    await reader("books/log", { challenge_id: id, entry });
    const { requests } = await librarian("approvals/queue", { challenge_id: id });
    await librarian("approvals/approve", { seen: requests[0].review });
  }

  const started = performance.now();
  const card = await reader("cards/get", { challenge_id: id });
  console.log(`The card took ${Math.round(performance.now() - started)} ms.`);
  assert.deepEqual(card.squares.map(square => square.book), prompts.map(n => (n + 48) % 50));
  const [standing] = await reader("standings/list", { challenge_id: id });
  assert.deepEqual([card.score, standing.score, standing.spares], [50, 50, 150]);
} finally {
  server.kill();
  await stopped;
  rmSync(folder, { recursive: true });
}
