// Reads the results page again whenever the server says that more symbols have finished.
const events = new EventSource(location.pathname + "/events");
let isStale = false;
let isRefreshing = false;

// One read at a time, so that an older page never replaces a newer one.
events.addEventListener("changed", async () => {
  isStale = true;
  if (isRefreshing) return;
  isRefreshing = true;
  while (isStale) {
    isStale = false;
    await refresh().catch(() => (isStale = true));
    await new Promise((resume) => setTimeout(resume, 500));
  }
  isRefreshing = false;
});

// The review was deleted, and the page that's read now says so.
events.addEventListener("gone", () => location.reload());

async function refresh() {
  const response = await fetch(location.href, { cache: "no-store" });
  if (response.status >= 500) throw new Error("the server is busy");
  const page = new DOMParser().parseFromString(await response.text(), "text/html");

  // The server leaves this script out once there's nothing more to wait for.
  if (!page.querySelector("script")) events.close();
  document.querySelector("main").replaceWith(page.querySelector("main"));
}
