// Starts the built server and calls it, for the scripts in the folder above.
import assert from "node:assert/strict";
import { spawn } from "node:child_process";
import { randomUUID } from "node:crypto";
import { once } from "node:events";
import { setTimeout as sleep } from "node:timers/promises";

const { PROGRAM, URL } = process.env;
const password = "a-password";

// Returns a function that calls the server, and keeps its own session.
function client() {
  let cookie = "";
  return async (name, args = {}) => {
    const reply = await fetch(`${URL}/_calls/${name}`, {
      method: "POST",
      headers: { "content-type": "application/json", "idempotency-key": randomUUID(), origin: URL, cookie },
      body: JSON.stringify(args),
    });

    const text = await reply.text();
    assert.equal(reply.status, 200, `${name}: ${text}`);
    cookie = reply.headers.get("set-cookie")?.split(";")[0] ?? cookie;
    return JSON.parse(text);
  };
}

async function until(what, attempt) {
  for (let tries = 0; tries < 600; tries++) {
    const found = await attempt();
    if (found) return found;
    await sleep(50);
  }

  assert.fail(`gave up waiting for ${what}`);
}

async function join(name, printed) {
  const call = client();
  const [person, from] = [{ name, email: `${name}@example.com`, password }, printed().length];
  await call("account/join", { ...person, code: null });
  const code = await until("a mailed code", () => printed().slice(from).match(/^mail: +([\w-]+)$/m)?.[1]);
  await call("account/join", { ...person, code });
  return call;
}

export async function timed(what, work) {
  const start = performance.now();
  const result = await work();
  const ms = Math.round(performance.now() - start);
  console.log(`${what}: ${ms} ms`);
  assert.ok(ms < 5000, `${what} took over five seconds`);
  return result;
}

// Gives `scene` a signed-in planner, and a function that signs up a hauler by name.
export async function withServer(title, scene) {
  const settings = { DATA: title, SMTP: "log", ADMIN_EMAIL: "admin@example.com", ADMIN_PASSWORD: password };
  const server = spawn(PROGRAM, { env: { ...process.env, ...settings }, timeout: 120_000 });
  const ended = once(server, "exit");
  let printed = "";
  for (const stream of [server.stdout, server.stderr]) stream.on("data", text => (printed += text));

  try {
    await until("the server", () => fetch(`${URL}/healthz`).then(reply => reply.ok, () => false));
    const planner = client();
    await planner("account/sign_in", { email: settings.ADMIN_EMAIL, password });
    await scene(planner, name => join(name, () => printed));
  } catch (failure) {
    console.error(printed.slice(-2000));
    throw failure;
  } finally {
    server.kill();
    await ended;
  }
}
