// Reads a results page or a comparison again whenever the server says that more symbols have finished.
const events = new EventSource(location.pathname + "/events");
let isStale = false;
let isRefreshing = false;

events.addEventListener("changed", catchUp);

// The browser stops reconnecting once it's refused, as when the review has been deleted. The page
// that's read then says why.
events.addEventListener("error", () => {
  if (events.readyState === EventSource.CLOSED) catchUp();
});

// One read at a time, so that an older page never replaces a newer one.
async function catchUp() {
  isStale = true;
  if (isRefreshing) return;
  isRefreshing = true;
  while (isStale) {
    isStale = false;
    await refresh().catch(() => (isStale = true));
    await new Promise((resume) => setTimeout(resume, 500));
  }
  isRefreshing = false;
}

async function refresh() {
  const response = await fetch(location.href, { cache: "no-store" });
  if (response.status >= 500) throw new Error("the server is busy");
  const page = new DOMParser().parseFromString(await response.text(), "text/html");
  const main = page.querySelector("main");
  if (!main) throw new Error("something else answered, such as a proxy");

  // The server leaves this script out once there's nothing more to wait for. Until then, a page
  // whose stream was refused has to keep asking.
  if (!page.querySelector("script")) events.close();
  else if (events.readyState === EventSource.CLOSED) isStale = true;
  document.querySelector("main").replaceWith(main);
}
