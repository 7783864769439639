#!/usr/bin/env node
// Opens data that was saved by the last release before projects had a line of activity. In it, Lee
// sent round 1 of Wren's "Home page", and she then posted draft 1 of "Catalog" and started
// "Brochure". After that, Kit posted "Marked", and Lee sent one of Kit's back, approved another, and
// marked and finished "Marked".
import assert from "node:assert/strict";
import { execFileSync } from "node:child_process";

execFileSync("tar", ["-xzf", `${import.meta.dirname}/support/before_activity.tar.gz`]);
const { server, signIn } = await import("./support/server.mjs");

const [wren, lee, kit] = [await signIn("wren"), await signIn("lee"), await signIn("kit")];
const lines = async person => (await person("projects/list")).map(({ title, activity }) => [title, activity]);
const idOf = async title => (await lee("projects/list")).find(project => project.title === title).id;
const draftOf = async title => lee("drafts/get", { project_id: await idOf(title) });

const wrens = [
  ["Catalog", { name: "wren", deed: { posted: 1 }, at: (await draftOf("Catalog")).posted_at }],
  ["Home page", { name: "lee", deed: { sent: 1 }, at: (await draftOf("Home page")).round.sent_at }],
];
const kits = [
  ["Approved", { name: "lee", deed: { approved: 1 }, at: (await draftOf("Approved")).approval.at }],
  ["Sent back", { name: "lee", deed: { sent_back: 2 }, at: (await draftOf("Sent back")).send_back.sent_at }],
  ["Marked", { name: "kit", deed: { posted: 1 }, at: (await draftOf("Marked")).posted_at }],
];
assert.deepEqual(await lines(wren), [...wrens, ["Brochure", undefined]]);
assert.deepEqual(await lines(kit), kits);
assert.deepEqual(await lines(lee), [...kits, ...wrens]);

// Finishing again changes nothing, but taking that back is new.
const finishing = { project_id: await idOf("Marked"), draft: 1 };
await lee("reviews/set_finished", { ...finishing, is_finished: true });
assert.deepEqual(await lines(lee), [...kits, ...wrens]);
await lee("reviews/set_finished", { ...finishing, is_finished: false });
const [[title, { name, deed }]] = await lines(lee);
assert.deepEqual([title, name, deed], ["Marked", "lee", { reviewed: [1, "resumed"] }]);
assert.deepEqual(await lines(kit), kits);
server.kill();
