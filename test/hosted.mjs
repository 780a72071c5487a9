#!/usr/bin/env node
// Runs the built page in Chromium, in a folder of a site that lets browsers cache files for a day.
// A page test has no cache, no folder and no limit on storage, so only this script sees those.
import assert from "node:assert/strict";
import { spawn } from "node:child_process";
import { existsSync, mkdtempSync, readFileSync, rmSync } from "node:fs";
import { createServer } from "node:http";
import { tmpdir } from "node:os";
import { extname, join } from "node:path";
import { setTimeout as sleep } from "node:timers/promises";

const { SITE, CHROME_PATH = "chromium", STET_NO_BROWSER_SANDBOX } = process.env;
const folder = "/haus/muell/";
const types = { ".html": "text/html", ".js": "text/javascript", ".css": "text/css" };

// Answers a request for the list.
let publish;

const server = createServer((request, response) => {
  const name = request.url.startsWith(folder) ? request.url.slice(folder.length) : "elsewhere";
  const path = join(SITE, name || "index.html");
  response.setHeader("cache-control", "public, max-age=86400");
  response.setHeader("content-type", types[extname(path)] ?? "application/octet-stream");
  if (name === "bin-list.csv" && publish) return publish(response);
  if (existsSync(path)) return response.end(readFileSync(path));
  response.writeHead(404).end();
}).listen(0, "127.0.0.1");

// Chromium is driven through a pipe, with messages that end in a zero byte.
const profile = mkdtempSync(join(tmpdir(), "hosted-"));
const flags = ["--headless", "--remote-debugging-pipe", `--user-data-dir=${profile}`];
if (STET_NO_BROWSER_SANDBOX) flags.push("--no-sandbox");
const stdio = ["ignore", "ignore", "pipe", "pipe", "pipe"];
const chromium = spawn(CHROME_PATH, flags, { stdio, timeout: 300_000 });
const exited = new Promise(resolve => chromium.on("exit", resolve));

// Chromium's helper processes outlive it, and go on writing to the profile. They share its stderr,
// so "close" comes only when the last of them has ended.
const helpersEnded = new Promise(resolve => chromium.on("close", resolve));
chromium.stderr.resume();

const awaited = [];
let unread = "";
let sessionId;

chromium.stdio[4].setEncoding("utf8").on("data", text => {
  const messages = (unread + text).split("\0");
  unread = messages.pop();
  for (const message of messages.map(it => JSON.parse(it))) awaited[message.id]?.(message.result);
});

function send(method, params) {
  const reply = new Promise(resolve => {
    const id = awaited.push(resolve) - 1;
    chromium.stdio[3].write(`${JSON.stringify({ id, method, params, sessionId })}\0`);
  });
  return Promise.race([reply, exited.then(() => assert.fail("Chromium has stopped"))]);
}

async function evaluate(expression) {
  return (await send("Runtime.evaluate", { expression }))?.result.value;
}

async function shows(...texts) {
  let shown = "";
  for (const end = Date.now() + 60_000; Date.now() < end; await sleep(50)) {
    shown = (await evaluate("document.body?.innerText")) ?? "";
    if (texts.every(text => shown.includes(text))) return shown;
  }
  assert.fail(`The page doesn't show ${texts.join(" and ")}, but:\n${shown.slice(0, 1000)}`);
}

async function click(label) {
  const buttons = "[...document.querySelectorAll('button')]";
  await evaluate(`${buttons}.find(it => (it.ariaLabel ?? it.innerText) === "${label}").click()`);
}

async function type(selector, text) {
  await evaluate(`document.querySelector("${selector}").select()`);
  await send("Input.insertText", { text });
}

async function press(label, ...texts) {
  const start = Date.now();
  await click(label);
  const shown = await shows(...texts);
  console.log(`${label}: ${Date.now() - start} ms`);
  return shown;
}

// Comes to the page afresh, since a reload would make the browser check its cached files.
async function visit(title, ...texts) {
  const start = Date.now();
  await send("Page.navigate", { url: "about:blank" });
  await send("Page.navigate", { url: `http://127.0.0.1:${server.address().port}${folder}` });
  await shows("Caretaker");
  await click("Caretaker");
  const shown = await shows(...texts);
  console.log(`${title}: ${Date.now() - start} ms`);
  return shown;
}

// As many short rows as fit, after a first that's in `bin`.
function list(bytes, bin) {
  let text = `name,role,on,material,purpose,dirt,bin,picture,note\n`;
  text += `First,body,,wood,hygiene,clean,${bin},cup,\n`;
  for (let at = 0; text.length < bytes - 50; at++) text += `T${at},body,,wood,hygiene,clean,blue,,\n`;
  return text.padEnd(bytes, "\n");
}

function totals(text) {
  const count = (text.trim().split("\n").length - 1).toLocaleString("en");
  return `${count} objects in ${count} parts`;
}

const fillStorage = `
  for (let size = 1 << 22, key = 0; size >= 1; ) {
    try { localStorage.setItem("filler" + key++, "x".repeat(size)) } catch { size >>= 1 }
  }`;

const failure = "The published list couldn’t be loaded.";
const [small, corrected, largest] = [list(200, "blue"), list(400, "blue"), list(1e6, "black")];

try {
  const { targetId } = await send("Target.createTarget", { url: "about:blank" });
  ({ sessionId } = await send("Target.attachToTarget", { targetId, flatten: true }));

  assert(!(await visit("none comes with the page", "This is a sample list.")).includes(failure));
  for (const text of [small, corrected]) {
    publish = response => response.end(text);
    await visit("a replacement shows at the next load", "The cooperative’s list", totals(text));
  }

  publish = response => response.end(list(1e6 + 1, "black"));
  await visit("a file over 1 MB fails", failure, "It is over 1 MB.", totals(corrected));

  publish = response => {
    response.setHeader("content-length", small.length + 100);
    response.write(small, () => setTimeout(() => response.destroy(), 200));
  };
  await visit("a file that breaks off fails", failure, totals(corrected));

  await evaluate("localStorage.clear()");
  publish = response => {
    response.write(small);
    const trickle = setInterval(() => response.write("\n"), 200);
    response.on("close", () => clearInterval(trickle));
  };
  await visit("a file that never ends fails", failure, "This is a sample list.");

  await evaluate(fillStorage);
  publish = response => response.end(largest);
  await visit("1 MB is used with the storage full", totals(largest));
  assert.equal(await evaluate("localStorage.getItem('published')"), null);

  await evaluate("localStorage.clear()");
  await visit("1 MB is used and copied", totals(largest));
  publish = response => response.writeHead(500).end();
  await visit("its copy is used", failure, totals(largest));

  await press("Edit First", "Remove this object");
  await press("Save", "Nothing was changed.");
  assert.equal(await evaluate("localStorage.getItem('list')"), null);

  await press("Edit T1", "Remove this object");
  await type(".editor input", "t2");
  await press("Save", "“T2” is on the list already");
  await press("Remove this object", "1 difference from the published list");
  assert.match(await press("Undo", totals(largest)), /\bT0\b[^]*\bT1\b[^]*\bT2\b/);

  await type("[type=search]", "WOOD t20000");
  await shows("T20000");
  await type("[type=search]", "");
  await shows("First");

  await press("Edit First", "Remove this object");
  await press("Remove this object", "1 difference from the published list");
  publish = response => response.end(list(1e6, "black").replaceAll("\nT", "\nU"));
  await visit("an own list of that size fits beside the copy", "differences from the published");

  const count = (await shows()).match(/[\d,]+ differences from/)[0];
  assert(!(await press("Revert T0", "Reverted “T0”.")).includes(count));
  await press("Undo", count);
} finally {
  chromium.kill();
  await helpersEnded;
  server.closeAllConnections();
  server.close();
  rmSync(profile, { recursive: true, force: true, maxRetries: 10 });
}
