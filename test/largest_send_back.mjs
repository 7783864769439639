#!/usr/bin/env node
// Takes the largest answers that the limits allow through the built server: a round changes each of
// 200 paragraphs, the writer declines each in 1,000 characters of four bytes, and the lead sends
// them all back.
import assert from "node:assert/strict";
import { join, server } from "./support/server.mjs";

const [wren, lee] = [await join("wren"), await join("lee")];
const terms = { included_rounds: 1, extra_fee: 150 };
const project_id = await wren("projects/start", { title: "Book", client: "Acme", terms, currency: "usd" });
await wren("invitations/invite", { project_id, email: "lee@example.com" });
await lee("invitations/accept", { seen: (await lee("invitations/mine"))[0] });

// These differ only in their last character, so they're the slowest to compare.
const words = (letter, length, number) => letter.repeat(length - 1) + String.fromCodePoint(0x20000 + number);
const items = Array.from({ length: 200 }, (_, index) => index + 1);
const points = items.map(paragraph => ({
  paragraph,
  text: words("𝔞", 498, paragraph),
  instruction: { verdict: "change", comment: words("𝔟", 1000, paragraph) },
  reply: { declined: words("𝔠", 1000, paragraph) },
  why: "declined",
}));

async function post(answered) {
  const { progress } = await wren("projects/get", { project_id });
  const [text, note] = [points.map(point => point.text).join("\n\n"), "𝔡".repeat(1000)];
  await wren("drafts/post", { project_id, seen: progress, new_draft: { text, note, ...answered } });
}

await post({});
for (const { paragraph, instruction } of points) {
  await lee("reviews/mark", { place: { project_id, draft: 1, paragraph }, seen: null, instruction });
}
await lee("rounds/send", { seen: (await lee("reviews/get", { project_id })).outgoing });

await post({ round: 1, answers: points.map(({ paragraph, reply }) => ({ paragraph, reply })) });
await lee("send_backs/send", { seen: (await lee("reviews/get", { project_id })).returning, items });

const { follow_up, send_back } = await wren("drafts/get", { project_id });
assert.deepEqual(send_back.items, items);
assert.deepEqual(follow_up.points, points);
server.kill();
