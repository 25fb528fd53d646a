// Commit fda67a1 saved data-before-confirming/, when nobody was confirmed and librarians took places.
// It has one closed challenge and one open one. In each, Lee, a librarian, came first with 2 and Ann
// second with 1, and Bo approved every book.
import assert from "node:assert/strict";
import { signedIn, withServer } from "./server.mjs";

await withServer(async () => {
  const lee = await signedIn("lee");
  const challenges = await lee("challenges/list", {});
  const [closed, open] = ["closed", "open"].map(stage => challenges.find(it => it.stage === stage).id);
  const decide = async (verb, id) => lee(`manage/${verb}`, { id, seen: await lee("manage/get", { id }) });
  const standings = async id =>
    (await lee("standings/list", { challenge_id: id })).map(it => [it.name, it.score, it.place, it.is_librarian]);

  const asItWas = [["lee", 2, 1, false], ["ann", 1, 2, false]];
  const byRole = [["ann", 1, 1, false], ["lee", 2, undefined, true]];
  assert.deepEqual(await standings(closed), asItWas);
  assert.deepEqual(await standings(open), byRole);
  assert.deepEqual((await lee("people/list", {})).map(it => it.is_confirmed), [false, false, false, false]);

  await decide("close", closed);
  assert.deepEqual(await standings(closed), asItWas);
  await decide("open", closed);
  await decide("close", closed);
  assert.deepEqual(await standings(closed), byRole);
}, `${import.meta.dirname}/data-before-confirming`);

// Commit c572478 saved data-before-changes/. Ann's Moby-Dick is approved, her Jaws was sent back, and
// her Emma waits because she edited it after its approval.
await withServer(async () => {
  const [admin, ann] = [await signedIn("admin"), await signedIn("ann")];
  const [{ id: challenge_id }] = await ann("challenges/list", {});
  const card = await ann("cards/get", { challenge_id });
  assert.deepEqual(card.books.map(it => it.review.reading.title), ["Moby-Dick"]);
  assert.deepEqual([card.score, card.squares.map(it => it.book)], [1, [0, undefined, undefined]]);
  const mine = await ann("books/mine", { challenge_id });
  assert.deepEqual(mine.map(it => [it.entry.title, it.progress, it.replaces]), [
    ["Emma", "waiting", undefined],
    ["Jaws", { sent_back: ["Admin", "Too new"] }, undefined],
    ["Moby-Dick", { approved: "Admin" }, undefined],
  ]);

  const holders = await admin("holders/list", { id: challenge_id, prompt_id: mine[1].entry.ticks[0] });
  assert.deepEqual([holders.lines.some(it => it.title === "Jaws"), holders.left_out], [false, 1]);

  const { id, entry, progress } = mine[2];
  await ann("books/update", { id, seen: { progress }, change: { was: entry, now: { ...entry, ticks: [3] } } });
  assert.deepEqual(await ann("cards/get", { challenge_id }), card);
  const { requests } = await admin("approvals/queue", { challenge_id });
  assert.deepEqual(requests.map(({ review }) => [review.reading.title, review.replaces?.ticks]), [
    ["Moby-Dick", [1]],
    ["Emma", undefined],
  ]);
}, `${import.meta.dirname}/data-before-changes`);

// Commit 35201f6 saved data-before-inviters/. Ann's Işık and IŞIK are both approved, two prompts also
// differ only in their Turkish capitals, and Dee, an admin, has invited Pat.
await withServer(async () => {
  const [admin, ann] = [await signedIn("admin"), await signedIn("ann")];
  const [{ id }] = await ann("challenges/list", {});
  const score = async () => (await ann("cards/get", { challenge_id: id })).score;
  const { prompts } = await ann("challenges/overview", { id });
  assert.deepEqual(prompts.map(it => it.text), ["Sea", "Classic", "Short", "Bir şiir kitabı", "BİR ŞİİR KİTABI"]);
  assert.equal(await score(), 2);

  const [{ id: book_id, entry, progress }] = await ann("books/mine", { challenge_id: id });
  const edit = now => ann("books/update", { id: book_id, seen: { progress }, change: { was: entry, now } });
  const log = title => ann("books/log", { challenge_id: id, entry: { ...entry, title } });
  await assert.rejects(log("işik"), /already logged/);
  await assert.rejects(edit({ ...entry, ticks: [2, 3] }), /already logged/);
  await edit({ ...entry, note: "As the cover prints it" });
  await log("Emma");

  const change = { was: { text: prompts[4].text }, now: { text: prompts[4].text, hint: "Poems" } };
  await admin("prompts/update", { id, prompt_id: 5, change });
  await admin("prompts/add", { id, wording: { text: "Long" } });
  await admin("manage/close", { id, seen: await admin("manage/get", { id }) });
  assert.equal(await score(), 2);

  const person = async name => (await admin("people/list", {})).find(it => it.name === name);
  await admin("people/set_disabled", { id: (await person("Dee")).id, is_disabled: true });
  assert.equal((await person("Pat")).is_invited, true);
}, `${import.meta.dirname}/data-before-inviters`);

// In the same data, Ann's Işık can ask for another tick only once she has removed IŞIK.
await withServer(async () => {
  const ann = await signedIn("ann");
  const [{ id: challenge_id }] = await ann("challenges/list", {});
  const score = async () => (await ann("cards/get", { challenge_id })).score;
  const mine = () => ann("books/mine", { challenge_id });
  const [sea, classic, short] = [1, 2, 3];
  const [repeat, { id, entry, progress }] = await mine();
  assert.deepEqual([entry.title, entry.ticks], ["Işık", [sea]]);
  assert.deepEqual([repeat.entry.title, repeat.entry.ticks], ["IŞIK", [classic]]);

  const change = { was: entry, now: { ...entry, ticks: [sea, short] } };
  const addShort = () => ann("books/update", { id, seen: { progress }, change });
  await assert.rejects(addShort(), /already logged/);
  assert.equal(await score(), 2);
  await ann("books/remove", { seen: repeat });
  assert.equal(await score(), 1);

  await addShort();
  assert.deepEqual((await mine()).map(it => [it.progress, it.entry.ticks, it.replaces.reading.ticks]), [
    ["waiting", [sea, short], [sea]],
  ]);
  assert.equal(await score(), 1);
}, `${import.meta.dirname}/data-before-inviters`);
