// Commit fda67a1 saved old-data/, before members were confirmed and while librarians took places. It
// has one closed challenge and one open one. In each, Lee, a librarian, came first with 2 and Ann
// second with 1, and Bo approved every book.
import assert from "node:assert/strict";
import { signedIn, withServer } from "./server.mjs";

await withServer(async () => {
  const lee = await signedIn("lee");
  const challenges = await lee("challenges/list", {});
  const [closed, open] = ["closed", "open"].map(stage => challenges.find(it => it.stage === stage).id);
  const decide = async (verb, id) => lee(`manage/${verb}`, { id, seen: await lee("manage/get", { id }) });
  const standings = async id =>
    (await lee("standings/list", { challenge_id: id })).map(it => [it.name, it.score, it.place, it.is_librarian]);

  const asItWas = [["lee", 2, 1, false], ["ann", 1, 2, false]];
  const byRole = [["ann", 1, 1, false], ["lee", 2, undefined, true]];
  assert.deepEqual(await standings(closed), asItWas);
  assert.deepEqual(await standings(open), byRole);
  assert.deepEqual((await lee("people/list", {})).map(it => it.is_confirmed), [false, false, false, false]);

  await decide("close", closed);
  assert.deepEqual(await standings(closed), asItWas);
  await decide("open", closed);
  await decide("close", closed);
  assert.deepEqual(await standings(closed), byRole);
}, `${import.meta.dirname}/old-data`);

// Commit c572478 saved data-before-changes/. Ann's Moby-Dick is approved, her Jaws was sent back, and
// her Emma waits because she edited it after its approval.
await withServer(async () => {
  const [admin, ann] = [await signedIn("admin"), await signedIn("ann")];
  const [{ id: challenge_id }] = await ann("challenges/list", {});
  const card = await ann("cards/get", { challenge_id });
  assert.deepEqual(card.books.map(it => it.review.reading.title), ["Moby-Dick"]);
  assert.deepEqual([card.score, card.squares.map(it => it.book)], [1, [0, undefined, undefined]]);
  const mine = await ann("books/mine", { challenge_id });
  assert.deepEqual(mine.map(it => [it.entry.title, it.progress, it.replaces]), [
    ["Emma", "waiting", undefined],
    ["Jaws", { sent_back: ["Admin", "Too new"] }, undefined],
    ["Moby-Dick", { approved: "Admin" }, undefined],
  ]);

  const holders = await admin("holders/list", { id: challenge_id, prompt_id: mine[1].entry.ticks[0] });
  assert.deepEqual([holders.lines.some(it => it.title === "Jaws"), holders.left_out], [false, 1]);

  const { id, entry, progress } = mine[2];
  await ann("books/update", { id, seen: { progress }, change: { was: entry, now: { ...entry, ticks: [3] } } });
  assert.deepEqual(await ann("cards/get", { challenge_id }), card);
  const { requests } = await admin("approvals/queue", { challenge_id });
  assert.deepEqual(requests.map(({ review }) => [review.reading.title, review.replaces?.ticks]), [
    ["Moby-Dick", [1]],
    ["Emma", undefined],
  ]);
}, `${import.meta.dirname}/data-before-changes`);
