// One reader logs 200 books for 50 prompts, with every text at its longest. The 50th book moves all
// 49 earlier ones, and the rest are spares that tick every prompt. Another leaves 200 books of junk.
import assert from "node:assert/strict";
import { joined, signedIn, withServer } from "./server.mjs";

const long = (start, length) => `${start} `.padEnd(length, "書");
const longEntry = (n, ticks) =>
  ({ title: long(n, 150), author: long(n, 100), note: long(n, 500), finished_on: "2020-06-01", ticks });
const prompts = Array.from({ length: 50 }, (_, i) => i + 1);

await withServer(async () => {
  const [librarian, reader] = [await signedIn("admin"), await joined("ann")];
  const details = { title: "Largest", first_day: "2020-01-01", last_day: "2020-12-31" };
  const id = await librarian("manage/create", { details });
  for (const n of prompts) await librarian("prompts/add", { id, wording: { text: long(n, 100), hint: long(n, 200) } });
  await librarian("manage/open", { id, seen: await librarian("manage/get", { id }) });

  for (let n = 1; n <= 200; n++) {
    const ticks = n < 50 ? [n, n + 1] : n === 50 ? [1] : prompts;
    await reader("books/log", { challenge_id: id, entry: longEntry(n, ticks) });
    const { requests } = await librarian("approvals/queue", { challenge_id: id });
    await librarian("approvals/approve", { seen: requests[0].review });
  }

  const started = performance.now();
  const card = await reader("cards/get", { challenge_id: id });
  console.log(`The card took ${Math.round(performance.now() - started)} ms.`);
  assert.deepEqual(card.squares.map(square => square.book), prompts.map(n => (n + 48) % 50));
  const [standing] = await reader("standings/list", { challenge_id: id });
  assert.deepEqual([card.score, standing.score, standing.spares], [50, 50, 150]);

  const vandal = await joined("cy");
  for (let n = 1; n <= 200; n++) await vandal("books/log", { challenge_id: id, entry: longEntry(n, prompts) });
  const queued = async () => (await librarian("approvals/queue", { challenge_id: id })).requests;
  assert.deepEqual((await queued()).map(request => request.others.length), Array(20).fill(199));
  const cy = (await librarian("people/list", {})).find(person => person.name === "cy");
  await librarian("people/set_disabled", { id: cy.id, is_disabled: true });
  await librarian("manage/clear_junk", { id });
  assert.deepEqual(await queued(), []);
  assert.deepEqual(await reader("standings/list", { challenge_id: id }), [standing]);
});
