// Starts the built server for a script, and calls it as the page would.
import assert from "node:assert/strict";
import { spawn } from "node:child_process";
import { setTimeout as sleep } from "node:timers/promises";

export const server = spawn(process.env.PROGRAM, { env: { ...process.env, SMTP: "log" }, timeout: 300_000 });
process.on("exit", () => server.kill());

let log = "";
for (const stream of [server.stdout, server.stderr]) stream.on("data", text => (log += text));

async function logged(pattern) {
  for (let tries = 0; tries < 600; tries++) {
    if (pattern.test(log)) return log.match(pattern);
    await sleep(100);
  }
  assert.fail(`The server never logged ${pattern}:\n${log}`);
}

// Returns a function that calls the server, and keeps its own session.
function newCaller() {
  let cookie = "";
  return async (path, args = {}) => {
    const reply = await fetch(`${process.env.URL}/_calls/${path}`, {
      method: "POST",
      headers: { "content-type": "application/json", "idempotency-key": crypto.randomUUID(), cookie },
      body: JSON.stringify(args),
    });
    const body = await reply.text();
    assert.equal(reply.status, 200, `${path}: ${body.slice(0, 300)}`);
    cookie = reply.headers.getSetCookie()[0]?.split(";")[0] ?? cookie;
    return JSON.parse(body);
  };
}

const accountOf = name => ({ email: `${name}@example.com`, password: "a-password" });

export async function join(name) {
  const [call, account] = [newCaller(), { name, ...accountOf(name) }];
  log = "";
  await call("account/join", account);
  const [, code] = await logged(/mail: +(\w{4}-\w{4}-\w{4})/);
  await call("account/join", { ...account, code });
  return call;
}

export async function signIn(name) {
  const call = newCaller();
  await call("account/sign_in", accountOf(name));
  return call;
}

await logged(/^ready/m);
