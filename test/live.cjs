// Runs the script that the built server sends, with stand-ins for the few parts of a browser that
// it uses. live.sh starts this.
const assert = require("node:assert/strict");
const { spawn } = require("node:child_process");
const { once } = require("node:events");
const { after, before, test } = require("node:test");
const { setImmediate: settle, setTimeout: sleep } = require("node:timers/promises");
const vm = require("node:vm");

const origin = `http://127.0.0.1:${process.env.PORT}`;
let server;
let script;

before(async () => {
  server = spawn(process.env.PROGRAM, { stdio: ["ignore", "pipe", "inherit"] });
  await once(server.stdout, "data");
  const reply = await fetch(`${origin}/live.js`);
  assert.match(reply.headers.get("content-type"), /^text\/javascript/);
  script = await reply.text();
});

after(() => server.kill("SIGKILL"));

// ## A browser's tab

class FakeEventSource extends EventTarget {
  static CONNECTING = 0;
  static OPEN = 1;
  static CLOSED = 2;
  readyState = FakeEventSource.OPEN;

  close() {
    this.readyState = FakeEventSource.CLOSED;
  }

  receive(name) {
    if (this.readyState !== FakeEventSource.CLOSED) this.dispatchEvent(new Event(name));
  }

  // A browser reconnects if the connection broke, and gives up if it got an error's status.
  fail(readyState) {
    this.readyState = readyState;
    this.dispatchEvent(new Event("error"));
  }
}

function findElement(html, tag) {
  return html.match(new RegExp(`<${tag}[ >].*</${tag}>`, "s"))?.[0] ?? null;
}

// Starts the script on a page. The tab's `main` is what the reviewer sees.
function openTab(address, html, { fetch, setTimeout }) {
  const tab = { main: findElement(html, "main") };
  vm.runInNewContext(`"use strict"; ${script}`, {
    fetch,
    setTimeout,
    location: new URL(address, origin),
    EventSource: class extends FakeEventSource {
      constructor(url) {
        super();
        Object.assign(tab, { events: this, eventsUrl: url });
      }
    },
    DOMParser: class {
      parseFromString(text, type) {
        assert.equal(type, "text/html");
        return { querySelector: (tag) => findElement(text, tag) };
      }
    },
    document: {
      querySelector: (tag) => ({ replaceWith: (element) => (tab[tag] = element) }),
    },
  });
  return tab;
}

// ## With replies and timers that the test controls

const unfinished = (text) => `<main>${text}<script src='/live.js'></script></main>`;
const finished = (text) => `<main>${text}</main>`;

function scriptedTab() {
  const reads = [];
  const timers = [];
  const tab = openTab("/reviews/7?from=B&page=2", unfinished("0"), {
    fetch: (url, options) =>
      new Promise((resolve, reject) => reads.push({ url, options, resolve, reject })),
    setTimeout: (resume) => timers.push(resume),
  });

  return Object.assign(tab, {
    reads,
    isClosed: () => tab.events.readyState === FakeEventSource.CLOSED,

    // Ends the only read that's open, and lets the pause after it go by. No status is a lost reply.
    async answer(status, html) {
      assert.equal(reads.length, 1);
      const read = reads.pop();
      if (status) read.resolve(new Response(html, { status }));
      else read.reject(new TypeError("the network is down"));
      for (let i = 0; i < 100 && timers.length === 0; i++) await settle();
      assert.deepEqual([reads.length, timers.length], [0, 1], "it pauses between reads");
      timers.pop()();
      await settle();
    },
  });
}

test("each change reads the same page of rejections again, until the review is done", async () => {
  const tab = scriptedTab();
  assert.equal(tab.eventsUrl, "/reviews/7/events");
  tab.events.receive("changed");
  assert.equal(tab.reads[0].url, `${origin}/reviews/7?from=B&page=2`);
  assert.equal(tab.reads[0].options.cache, "no-store");
  await tab.answer(200, unfinished("1"));
  assert.deepEqual([tab.main, tab.reads.length, tab.isClosed()], [unfinished("1"), 0, false]);

  tab.events.receive("changed");
  await tab.answer(200, finished("2"));
  assert.deepEqual([tab.main, tab.reads.length, tab.isClosed()], [finished("2"), 0, true]);
});

test("changes that arrive during a read lead to one more read, after it", async () => {
  const tab = scriptedTab();
  for (let i = 0; i < 5; i++) tab.events.receive("changed");
  await tab.answer(200, unfinished("1"));
  await tab.answer(200, unfinished("5"));
  assert.deepEqual([tab.main, tab.reads.length], [unfinished("5"), 0]);
});

test("a read that fails leaves the page as it is, and is tried again", async () => {
  const tab = scriptedTab();
  tab.events.receive("changed");
  for (const status of [500, 503, null]) {
    await tab.answer(status, finished("That didn't work"));
    assert.deepEqual([tab.main, tab.isClosed()], [unfinished("0"), false]);
  }

  await tab.answer(200, finished("1"));
  assert.equal(tab.main, finished("1"));
});

test("a broken stream is left to reconnect, and a refused one shows why", async () => {
  const tab = scriptedTab();
  tab.events.fail(FakeEventSource.CONNECTING);
  assert.equal(tab.reads.length, 0);

  tab.events.fail(FakeEventSource.CLOSED);
  await tab.answer(404, finished("That didn't work"));
  assert.deepEqual([tab.main, tab.reads.length], [finished("That didn't work"), 0]);
});

test("the page still fills in if its stream is refused, as by a proxy in a restart", async () => {
  const tab = scriptedTab();
  tab.events.fail(FakeEventSource.CLOSED);
  await tab.answer(502, "Bad gateway");
  await tab.answer(200, unfinished("1"));
  await tab.answer(200, finished("2"));
  assert.deepEqual([tab.main, tab.reads.length], [finished("2"), 0]);
});

test("a proxy's own reply leaves the page as it is, and it still fills in", async () => {
  const tab = scriptedTab();
  tab.events.receive("changed");
  for (const status of [200, 401, 403, 404, 408, 429, 502]) {
    for (const html of ["", "Try later", "<h1>Wait</h1><script src='/check.js'></script>"]) {
      await tab.answer(status, html);
      assert.deepEqual([tab.main, tab.isClosed()], [unfinished("0"), false], `${status} ${html}`);
    }
  }

  await tab.answer(200, finished("1"));
  assert.equal(tab.main, finished("1"));
});

// ## With the built server

// Returns a `fetch` that has a new reviewer's cookie.
async function join(name) {
  const body = new URLSearchParams({ name, password: "a long password" });
  const joined = await fetch(`${origin}/join`, { method: "POST", body, redirect: "manual" });
  const cookie = joined.headers.get("set-cookie").split(";")[0];
  return (url, options) => fetch(new URL(url, origin), { ...options, headers: { cookie } });
}

// Passes the server's events to the tab, until the request is aborted.
async function relayEvents(tab, reply) {
  assert.match(reply.headers.get("content-type"), /^text\/event-stream/);
  let unread = "";
  for await (const text of reply.body.pipeThrough(new TextDecoderStream())) {
    const events = (unread + text).split("\n\n");
    unread = events.pop();

    // A browser drops an event that has no data line.
    for (const event of events.filter((event) => /^data(:|$)/m.test(event))) {
      tab.events.receive(event.match(/^event: ?(.*)/m)?.[1] ?? "message");
    }
  }

  throw new Error("the server ended the stream");
}

// Opens a page that's still filling in, and returns what it shows once it has stopped listening.
async function watchUntilDone(page, fetch) {
  const html = await page.text();
  assert.match(html, /<script type='module' src='\/live.js'>/);

  const tab = openTab(page.url, html, {
    fetch,
    setTimeout: (resume, ms) => setTimeout(resume, ms).unref(), // So that a failed test still ends.
  });
  const hangUp = new AbortController();
  const stream = await fetch(tab.eventsUrl, { signal: hangUp.signal });
  const relayed = relayEvents(tab, stream);
  while (tab.events.readyState !== FakeEventSource.CLOSED) await Promise.race([relayed, sleep(50)]);
  hangUp.abort();
  await assert.rejects(relayed, { name: "AbortError" });
  return tab.main;
}

test("a real review's page and its rerun's fill in by themselves", { timeout: 120_000 }, async () => {
  const fetchAsAnn = await join("ann");
  const lines = Array.from({ length: 5_000 }, (_, i) => `S${i},continuous,,,\n`);
  const body = new FormData();
  body.set("session", new Blob(["symbol,type,order,price,quantity\n", ...lines]), "day.csv");
  const page = await fetchAsAnn("/reviews", { method: "POST", body });
  const results = await watchUntilDone(page, fetchAsAnn);
  assert.ok(results.includes("5000 of 5,000 symbols replayed, with 5,000 rejections"));
  assert.ok(!results.includes(">waiting<"));

  const rules = new URLSearchParams({ transitions: "pre_open>continuous" });
  const rerun = await fetchAsAnn(`${page.url}/rerun`, { method: "POST", body: rules });
  const comparison = await watchUntilDone(rerun, fetchAsAnn);
  assert.ok(comparison.includes("5,000 of 5,000 symbols finished on both sides. 5,000 lines differ"));
});
