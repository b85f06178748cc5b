// What every page has around its content.
import error
import json
import markup
import server/http { Request, Response }
import server/page

const style: Html = embed "style.html"

// Has a page read itself again whenever the stream at its path plus /events says to.
pub const live_updates: Html = "<script type='module' src='/live.js'></script>"

// live.js replaces `content` as a page fills in, so a form that's typed in goes in `footer`.
pub fn respond(title: Str, content: Html, status: u16 = 200, footer: Html = "") -> Response {
  page.html(status, """
    <!doctype html>
    <html lang="en">
    <meta charset="utf-8">
    <meta name="viewport" content="width=device-width, initial-scale=1">
    <title>{title}</title>
    {style}
    <header><a href="/">Auction replayer</a></header>
    <main><h1>{title}</h1>{content}</main>
    <footer>{footer}</footer>
    </html>
    """)
}

data CodedError is json.Json { message: Text }

pub fn error_page(request: Request, failure: error.Error) -> Response {
  // The library has sentences for its own refusals, such as a name that's taken, but only as JSON.
  coded = http.coded_errors(request, failure)
  message = coded_message(coded) else failure.public_message()
  content: Html = """
    <p>{message}</p>
    <p><a href="/">Go to your reviews, or log in</a></p>
    """

  respond("That didn't work", content, failure.status)
}

fn coded_message(coded: Response) -> Text? {
  json.try_decode<CodedError>(try coded.bytes()?.utf8())?.message
}
