// Sends every line on which two reviews differ, as a CSV file.
import csv
import error
import server/http { Request, SignedIn }
import server/verbs { Verbs }
import ./access { Viewer }
import ./comparisons { Pair, Place, Symbol }
import ./state { State, database }

const header =
  "symbol,line,before_shares,before_price,before_rule,after_shares,after_price,after_rule,move_bp\n"

pub fn add_routes(edit router: http.Router<Text>) {
  // This limits the work between one write and the next, which is all of it if nothing differs.
  router.with(http.Options { cpu: 60s }, group => {
    group.stream("GET /reviews/:before/compare/:after/csv", send_export)
  })
}

// Each stretch is a read of its own, so a slow client holds no more than that.
fn send_export(
  caller: SignedIn<Text>,
  edit out: http.Stream,
  request: Request,
  before: Str,
  after: Str,
) {
  (pair, symbols) = database.read(request, state => {
    viewer = access.viewer_for(caller)
    pair = Pair.open(state, viewer, before, after)
    if not pair.is_finished() {
      fail error.conflict("The export isn't ready until both reviews have finished.")
    }

    (pair, pair.symbols(state, viewer))
  })

  out.send_with(http.user_file_download("text/csv", "comparison.csv", []), to => {
    to.add(header)
    for symbol in symbols {
      var next: Place? = Place {}
      while next is some(place) {
        (rows, later) = database.read(
          request,
          state => rows_at(state, access.viewer_for(caller), pair, symbol, place),
        )
        to.add(rows)
        next = later
      }
    }
  })
}

// Returns one stretch's rows, and where the next stretch begins.
fn rows_at(
  state: State,
  viewer: Viewer,
  pair: Pair,
  symbol: Symbol,
  place: Place,
) -> (Text, Place?) {
  // A review that's uploaded again has the same id, but if an earlier version saved the first
  // report, it may not have the same one.
  if Pair.open(state, viewer, pair.before.id, pair.after.id) != pair { fail error.not_found() }

  stretch = pair.stretch(state, viewer, symbol, place)
  var rows = csv.Writer.for_programs(',', line_ending: :lf)
  for found in stretch.differences() {
    rows.write_cell(symbol.name)
    rows.write_cell("{found.line}")
    for cell in found.cells(stretch.before.tick, stretch.after.tick) { rows.write_cell(cell) }
    rows.end_row()
  }

  (rows.take_text(), stretch.next)
}
