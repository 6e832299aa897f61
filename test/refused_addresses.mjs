#!/usr/bin/env node
// Checks that addresses which keep being refused hold up nobody else's mail, and get their own in
// the end. A scene's relay treats every address alike, so this script has one of its own.
import { spawn } from "node:child_process";
import { randomUUID } from "node:crypto";
import { createServer } from "node:net";
import { createInterface } from "node:readline";
import { setTimeout as sleep } from "node:timers/promises";

const { PROGRAM, PORT, URL } = process.env;
const relayPort = Number(PORT) + 1;
const rounds = 20;

// What the relay does when it's asked to take a mail for each of them.
const refusals = {
  full: socket => socket.write("552 5.2.2 Mailbox full\r\n"),
  unknown: socket => socket.write("550 5.1.1 No such user\r\n"),
  deferred: socket => socket.write("450 4.2.0 Try again later\r\n"),
  denied: socket => socket.write("530 5.7.0 Authentication required for that domain\r\n"),
  closed: socket => socket.end("421 4.7.0 Closing the connection\r\n"),
  dropped: socket => socket.destroy(),
  ignored: socket => unanswered.push(socket),
};

// The relay also stops offering SMTPUTF8, which Zoë's address needs.
const refused = [...Object.keys(refusals), "zoë"];
const greeting = "250-relay\r\n250-8BITMIME\r\n250-SMTPUTF8\r\n";

let isRefusing = false;
const mails = [], unanswered = [];

createServer(socket => {
  let to = null, body = null;
  const ignoreErrors = stream => stream.on("error", () => {});
  ignoreErrors(socket).write("220 relay\r\n");
  ignoreErrors(createInterface(socket)).on("line", line => {
    if (line.startsWith("EHLO") && !isRefusing) socket.write(greeting);
    if (body && line !== ".") return body.push(line);
    if (body) mails.push({ to, text: body.join("\n") });
    to = line.match(/^RCPT TO:<(.+)@/)?.[1] ?? to;
    body = line === "DATA" ? [] : null;
    if (isRefusing && line.startsWith("RCPT") && refusals[to]) return refusals[to](socket);
    socket.write(body ? "354 Go on\r\n" : line === "QUIT" ? "221 Bye\r\n" : "250 OK\r\n");
  });
}).listen(relayPort, "127.0.0.1");

const server = spawn(PROGRAM, [], {
  stdio: "inherit",
  env: {
    PORT,
    ADMIN_EMAIL: "admin@example.com",
    ADMIN_PASSWORD: "a-password",
    SMTP: `127.0.0.1:${relayPort}`,
    MAIL_FROM: "app@example.com",
    SITE_URL: URL,
  },
});
process.on("exit", () => server.kill("SIGKILL"));

async function waitFor(what, find) {
  for (const end = Date.now() + 30_000; Date.now() < end; await sleep(50)) {
    const found = await find();
    if (found) return found;
  }

  throw new Error(`Waited 30 seconds for ${what}.`);
}

// Returns a function that makes calls as one person, and keeps their cookie.
function client() {
  let cookie = "";
  return async (path, args) => {
    const reply = await fetch(`${URL}/_calls/${path}`, {
      method: "POST",
      headers: { cookie, "content-type": "application/json", "idempotency-key": randomUUID() },
      body: JSON.stringify(args),
    });
    if (!reply.ok) throw new Error(`${path}: ${reply.status} ${await reply.text()}`);
    cookie ||= reply.headers.getSetCookie().map(it => it.split(";")[0]).join("; ");
    return reply.json();
  };
}

await waitFor("the server", () => fetch(`${URL}/healthz`).catch(() => null));
const admin = client();
await admin("account/sign_in", { email: "admin@example.com", password: "a-password" });
const starts_at = new Date(Date.now() + 7 * 86_400_000).toISOString();
let details = { title: "Yoga", location: "Hall", starts_at, notice_hours: 0 };
const id = await admin("classes/post", { zone: "UTC", details, weeks: 1 });

for (const name of [...refused, "ann"]) {
  const [member, email] = [client(), `${name}@example.com`];
  await admin("people/invite", { name, email, role: "member" });
  const invitation = await waitFor("an invitation", () => mails.find(it => it.to === name));
  const code = invitation.text.replaceAll("=\n", "").match(/#(\S+)/)[1];
  await member("reset/set_password", { code, password: "a-password" });
  await member("account/sign_in", { email, password: "a-password" });
  await member("bookings/book", { id, seen: { starts_at, minutes: 60, deadline: starts_at } });
}

// Each change of location is a mail to everyone, so the refused ones pile up ahead of Ann's.
isRefusing = true;
for (let round = 0; round < rounds; round++) {
  const change = { was: details, now: { ...details, location: `Hall ${round}` } };
  details = await admin("classes/revise", { id, change });
  await waitFor(`Ann's mail about Hall ${round}`, () =>
    mails.some(it => it.to === "ann" && it.text.replaceAll("=\n", "").includes(`Hall ${round}.`)));
}

isRefusing = false;
for (const socket of unanswered) socket.destroy();
for (const name of refused) {
  await waitFor(`the mails to ${name}`, () =>
    mails.filter(it => it.to === name && it.text.includes("New location")).length === rounds);
}

process.exit(0);
