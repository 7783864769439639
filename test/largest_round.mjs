#!/usr/bin/env node
// Takes the largest review that the limits allow through the built server: 12 reviewers disagree
// about each of 200 paragraphs, in comments of 1,000 characters of up to four bytes each. Then
// they agree about the next draft in different words, and the lead picks none of those, which
// leaves out the most comments.
import assert from "node:assert/strict";
import { join, server } from "./support/server.mjs";

const writer = await join("writer");
const terms = { included_rounds: 1, extra_fee: 150 };
const project_id = await writer("projects/start", { title: "Book", client: "Acme", terms, currency: "usd" });

const reviewers = [];
for (let index = 0; index < 12; index++) {
  await (reviewers[0] ?? writer)("invitations/invite", { project_id, email: `r${index}@example.com` });
  const reviewer = await join(`r${index}`);
  await reviewer("invitations/accept", { seen: (await reviewer("invitations/mine"))[0] });
  reviewers.push(reviewer);
}

const text = Array(200).fill("𝔞".repeat(498)).join("\n\n");
const place = (draft, paragraph) => ({ project_id, draft, paragraph });
const markBy = (index, verdict = "change") => ({ verdict, comment: index.toString(12) + "𝔟".repeat(999) });

async function postAndMark(draft, verdict, answered = {}) {
  const { progress } = await writer("projects/get", { project_id });
  await writer("drafts/post", { project_id, seen: progress, new_draft: { text, note: "", ...answered } });
  await Promise.all(reviewers.map(async (reviewer, index) => {
    for (let paragraph = 1; paragraph <= 200; paragraph++) {
      await reviewer("reviews/mark", { place: place(draft, paragraph), seen: null, instruction: markBy(index, verdict) });
    }
  }));
}

await postAndMark(1, "change");
const lead = reviewers[0];
for (const { number, debate } of (await lead("reviews/get", { project_id })).paragraphs) {
  assert.equal(debate.marks.length, 12);
  await lead("reviews/settle", { place: place(1, number), seen: debate, instruction: markBy(number % 12) });
}
await lead("rounds/send", { seen: (await lead("reviews/get", { project_id })).outgoing });

const { round } = await writer("drafts/get", { project_id });
assert.equal(round.items.length, 200);
for (const item of round.items) assert.deepEqual(item.instruction, markBy(item.paragraph % 12));

const done = round.items.map(({ paragraph }) => ({ paragraph, reply: { done: {} } }));
await postAndMark(2, "cut", { round: 1, answers: done });
const agreed = await lead("reviews/get", { project_id });
assert.equal(agreed.left_out.length, 11 * 200);
for (const { number, debate } of agreed.paragraphs) {
  await lead("reviews/settle", { place: place(2, number), seen: debate, instruction: { verdict: "cut", comment: "" } });
}
const { left_out, outgoing } = await lead("reviews/get", { project_id });
assert.equal(left_out.length, 12 * 200);
await lead("rounds/send", { seen: outgoing });
assert.deepEqual((await writer("drafts/get", { project_id })).round.items, outgoing.items);
server.kill();
