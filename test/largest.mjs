// Takes the built server to its limits: 50 prompts, 200 books for a reader, and every text at its
// longest. The scenes are run at the end of this file.
import assert from "node:assert/strict";
import { joined, signedIn, withServer } from "./server.mjs";

const long = (start, length) => `${start} `.padEnd(length, "書");
const longEntry = (n, ticks) =>
  ({ title: long(n, 150), author: long(n, 100), note: long(n, 500), finished_on: "2020-06-01", ticks });
const prompts = Array.from({ length: 50 }, (_, i) => i + 1);
const layout = ({ score, squares, spares }) => ({ score, squares, spares });

async function timed(what, call) {
  const started = performance.now();
  const result = await call();
  console.log(`${what} took ${Math.round(performance.now() - started)} ms.`);
  return result;
}

const idOf = async (staff, name) => (await staff("people/list", {})).find(person => person.name === name).id;

// Returns an open challenge's id, its librarian, a reader named Ann, and what they look at.
async function openChallenge() {
  const [librarian, reader] = [await signedIn("admin"), await joined("ann")];
  const details = { title: "Largest", first_day: "2020-01-01", last_day: "2020-12-31" };
  const id = await librarian("manage/create", { details });
  for (const n of prompts) await librarian("prompts/add", { id, wording: { text: long(n, 100), hint: long(n, 200) } });
  await librarian("manage/open", { id, seen: await librarian("manage/get", { id }) });
  const reader_id = await idOf(librarian, "ann");
  return {
    id,
    librarian,
    reader,
    card: viewer => viewer("cards/get", { challenge_id: id, reader_id }),
    mine: () => reader("books/mine", { challenge_id: id }),
    standings: () => reader("standings/list", { challenge_id: id }),
    queued: async () => (await librarian("approvals/queue", { challenge_id: id })).requests,
    counts: async () => (await librarian("holders/counts", { id })).map(count => count.books),
  };
}

// Ann's 50th book moves all 49 earlier ones, and the rest are spares that tick every prompt.
// Returns the card's layout.
async function fillTheCard({ id, librarian, reader, standings, queued }) {
  for (let n = 1; n <= 200; n++) {
    const ticks = n < 50 ? [n, n + 1] : n === 50 ? [1] : prompts;
    await reader("books/log", { challenge_id: id, entry: longEntry(n, ticks) });
    await librarian("approvals/approve", { seen: (await queued())[0].review });
  }

  const card = await timed("The card", () => reader("cards/get", { challenge_id: id }));
  assert.deepEqual(card.squares.map(square => square.book), prompts.map(n => (n + 48) % 50));
  const [standing] = await standings();
  assert.deepEqual([card.score, standing.score, standing.spares], [50, 50, 150]);
  return layout(card);
}

// Cy leaves 200 books waiting, each with every tick.
async function logJunk({ id, queued }) {
  const vandal = await joined("cy");
  for (let n = 1; n <= 200; n++) await vandal("books/log", { challenge_id: id, entry: longEntry(n, prompts) });
  assert.deepEqual((await queued()).map(request => request.others.length), Array(20).fill(199));
}

// Both readers' books hold the prompts, and Cy's come last.
async function listTheHolders({ id, librarian, counts }) {
  assert.deepEqual(await counts(), prompts.map(n => (n === 50 ? 351 : 352)));
  const last = await timed("The list", () => librarian("holders/list", { id, prompt_id: 1, page: 18 }));
  assert.deepEqual(last.lines.map(line => line.title), prompts.slice(0, 12).map(n => long(188 + n, 150)));
}

// Disabling a reader and clearing their junk empties the queue.
async function clearJunkOf(name, { id, librarian, queued }) {
  await librarian("people/set_disabled", { id: await idOf(librarian, name), is_disabled: true });
  await librarian("manage/clear_junk", { id });
  assert.deepEqual(await queued(), []);
}

// Ann asks for a change to each of her books, which still count as 200.
async function changeEveryBook({ id, librarian, reader, mine }) {
  for (const [n, book] of (await mine()).entries()) {
    const change = { was: book.entry, now: longEntry(`New ${n}`, prompts) };
    await reader("books/update", { id: book.id, seen: { progress: book.progress }, change });
  }

  assert.equal((await librarian("manage/get", { id })).waiting_count, 200);
  await assert.rejects(reader("books/log", { challenge_id: id, entry: longEntry(201, [1]) }), /up to 200/);
}

// Twenty changes are approved with every added tick struck, twenty are sent back, and one is withdrawn.
async function endSomeChanges({ id, librarian, reader, mine, queued, counts }) {
  const changes = await timed("The queue", queued);
  assert.deepEqual(changes.map(request => request.others.length), Array(20).fill(398));
  const reason = long("No", 500);
  for (const { review } of changes) {
    const struck = prompts.filter(n => !review.replaces.ticks.includes(n));
    await librarian("approvals/approve", { seen: review, struck, reason });
  }

  for (const { review } of await queued()) await librarian("approvals/send_back", { seen: review, reason });
  const held = await librarian("holders/list", { id, prompt_id: 50 });
  assert.deepEqual([held.total, held.left_out, (await counts())[49]], [160, 20, 180]);
  const books = await mine();
  assert.deepEqual(books.flatMap(book => book.struck?.prompts.length ?? []), Array(20).fill(48));
  await reader("books/withdraw_change", { seen: books[0] });
}

// A librarian sends 1,000 invitations, and is then given the longest name and disabled.
async function withdrawInvitations() {
  const [admin, lee] = [await signedIn("admin"), await joined("lee")];
  const id = await idOf(admin, "lee");
  await admin("people/set_role", { id, role: "librarian" });
  for (let n = 1; n <= 1000; n++) {
    await lee("people/invite", { name: long(n, 100), email: `guest-${n}@example.com`, role: "member" });
  }

  await admin("people/rename", { id, change: { was: "lee", now: long("Lee", 100) } });
  await timed("Withdrawing the invitations", () => admin("people/set_disabled", { id, is_disabled: true }));
  assert.deepEqual((await admin("people/list", {})).map(person => person.name), ["Admin", long("Lee", 100)]);
}

// Runs a scene on a server of its own, where Ann has filled her card.
const withFullCard = scene =>
  withServer(async () => {
    const challenge = await openChallenge();
    await scene(challenge, await fillTheCard(challenge));
  });

// Another reader's junk is listed and cleared, and leaves the standings as they were.
await withFullCard(async challenge => {
  const [standing] = await challenge.standings();
  await logJunk(challenge);
  await listTheHolders(challenge);
  await clearJunkOf("cy", challenge);
  assert.deepEqual(await challenge.standings(), [standing]);
  assert.deepEqual(await challenge.counts(), prompts.map(n => (n === 50 ? 151 : 152)));
});

// Changes leave the card as it was, whichever way they end.
await withFullCard(async (challenge, fullCard) => {
  await changeEveryBook(challenge);
  assert.deepEqual(layout(await challenge.card(challenge.reader)), fullCard);
  await endSomeChanges(challenge);
  await clearJunkOf("ann", challenge);
  assert.deepEqual(layout(await challenge.card(challenge.librarian)), fullCard);
});

await withServer(withdrawInvitations);
