// One reader logs 200 books for 50 prompts, with every text at its longest. The 50th book moves all
// 49 earlier ones, and the rest are spares that tick every prompt. Another leaves 200 books of junk.
// The first then changes every book, and each change meets one of the ends that it can.
import assert from "node:assert/strict";
import { joined, signedIn, withServer } from "./server.mjs";

const long = (start, length) => `${start} `.padEnd(length, "書");
const longEntry = (n, ticks) =>
  ({ title: long(n, 150), author: long(n, 100), note: long(n, 500), finished_on: "2020-06-01", ticks });
const prompts = Array.from({ length: 50 }, (_, i) => i + 1);

await withServer(async () => {
  const [librarian, reader] = [await signedIn("admin"), await joined("ann")];
  const details = { title: "Largest", first_day: "2020-01-01", last_day: "2020-12-31" };
  const id = await librarian("manage/create", { details });
  for (const n of prompts) await librarian("prompts/add", { id, wording: { text: long(n, 100), hint: long(n, 200) } });
  await librarian("manage/open", { id, seen: await librarian("manage/get", { id }) });

  for (let n = 1; n <= 200; n++) {
    const ticks = n < 50 ? [n, n + 1] : n === 50 ? [1] : prompts;
    await reader("books/log", { challenge_id: id, entry: longEntry(n, ticks) });
    const { requests } = await librarian("approvals/queue", { challenge_id: id });
    await librarian("approvals/approve", { seen: requests[0].review });
  }

  const started = performance.now();
  const card = await reader("cards/get", { challenge_id: id });
  console.log(`The card took ${Math.round(performance.now() - started)} ms.`);
  assert.deepEqual(card.squares.map(square => square.book), prompts.map(n => (n + 48) % 50));
  const [standing] = await reader("standings/list", { challenge_id: id });
  assert.deepEqual([card.score, standing.score, standing.spares], [50, 50, 150]);

  const vandal = await joined("cy");
  for (let n = 1; n <= 200; n++) await vandal("books/log", { challenge_id: id, entry: longEntry(n, prompts) });
  const queued = async () => (await librarian("approvals/queue", { challenge_id: id })).requests;
  assert.deepEqual((await queued()).map(request => request.others.length), Array(20).fill(199));
  const counts = async () => (await librarian("holders/counts", { id })).map(count => count.books);
  assert.deepEqual(await counts(), prompts.map(n => (n === 50 ? 351 : 352)));
  const listStarted = performance.now();
  const last = await librarian("holders/list", { id, prompt_id: 1, page: 18 });
  console.log(`The list took ${Math.round(performance.now() - listStarted)} ms.`);
  assert.deepEqual(last.lines.map(line => line.title), prompts.slice(0, 12).map(n => long(188 + n, 150)));
  const cy = (await librarian("people/list", {})).find(person => person.name === "cy");
  await librarian("people/set_disabled", { id: cy.id, is_disabled: true });
  await librarian("manage/clear_junk", { id });
  assert.deepEqual(await queued(), []);
  assert.deepEqual(await reader("standings/list", { challenge_id: id }), [standing]);

  const mine = () => reader("books/mine", { challenge_id: id });
  for (const [n, book] of (await mine()).entries()) {
    const change = { was: book.entry, now: longEntry(`New ${n}`, prompts) };
    await reader("books/update", { id: book.id, seen: { progress: book.progress }, change });
  }
  const layout = ({ score, squares, spares }) => ({ score, squares, spares });
  assert.deepEqual(layout(await reader("cards/get", { challenge_id: id })), layout(card));
  assert.equal((await librarian("manage/get", { id })).waiting_count, 200);
  await assert.rejects(reader("books/log", { challenge_id: id, entry: longEntry(201, [1]) }), /up to 200/);

  const queueStarted = performance.now();
  const changes = await queued();
  console.log(`The queue took ${Math.round(performance.now() - queueStarted)} ms.`);
  assert.deepEqual(changes.map(request => request.others.length), Array(20).fill(398));
  const reason = long("No", 500);
  for (const { review } of changes) {
    const struck = prompts.filter(n => !review.replaces.ticks.includes(n));
    await librarian("approvals/approve", { seen: review, struck, reason });
  }
  for (const { review } of await queued()) await librarian("approvals/send_back", { seen: review, reason });
  const held = await librarian("holders/list", { id, prompt_id: 50 });
  assert.deepEqual([held.total, held.left_out, (await counts())[49]], [160, 20, 180]);
  const books = await mine();
  assert.deepEqual(books.flatMap(book => book.struck?.prompts.length ?? []), Array(20).fill(48));
  await reader("books/withdraw_change", { seen: books[0] });

  await librarian("people/set_disabled", { id: standing.reader_id, is_disabled: true });
  await librarian("manage/clear_junk", { id });
  assert.deepEqual(await queued(), []);
  const cleared = await librarian("cards/get", { challenge_id: id, reader_id: standing.reader_id });
  assert.deepEqual(layout(cleared), layout(card));
});

// A librarian sends 1,000 invitations, and is then given the longest name and disabled.
await withServer(async () => {
  const [admin, lee] = [await signedIn("admin"), await joined("lee")];
  const { id } = (await admin("people/list", {})).find(person => person.name === "lee");
  await admin("people/set_role", { id, role: "librarian" });
  for (let n = 1; n <= 1000; n++) {
    await lee("people/invite", { name: long(n, 100), email: `guest-${n}@example.com`, role: "member" });
  }
  await admin("people/rename", { id, change: { was: "lee", now: long("Lee", 100) } });

  const started = performance.now();
  await admin("people/set_disabled", { id, is_disabled: true });
  console.log(`Withdrawing the invitations took ${Math.round(performance.now() - started)} ms.`);
  assert.deepEqual((await admin("people/list", {})).map(person => person.name), ["Admin", long("Lee", 100)]);
});
