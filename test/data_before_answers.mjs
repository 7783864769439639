#!/usr/bin/env node
// Opens data that was saved by the last release before drafts had answers, since today's rules won't
// let a scene post a draft without them. In it, Wren's careless draft 2 is open, as in
// src/cast.tests, and Lee is the lead.
import assert from "node:assert/strict";
import { execFileSync } from "node:child_process";

execFileSync("tar", ["-xzf", `${import.meta.dirname}/support/before_answers.tar.gz`]);
const { server, signIn } = await import("./support/server.mjs");

const [wren, lee] = [await signIn("wren"), await signIn("lee")];
const [{ id: project_id }] = await lee("projects/list");
const { is_open, follow_up } = await lee("drafts/get", { project_id });
assert.ok(is_open);
assert.deepEqual(follow_up.points.map(({ instruction, reply, why }) => [instruction.verdict, reply, why ?? ""]), [
  ["keep", "unanswered", ""],
  ["change", "unanswered", ""],
  ["cut", "unanswered", "still_there"],
  ["keep", "unanswered", "missing"],
]);

await lee("send_backs/send", { seen: (await lee("reviews/get", { project_id })).returning, items: [3, 4] });
assert.deepEqual((await wren("drafts/get", { project_id })).send_back.items, [3, 4]);
server.kill();
