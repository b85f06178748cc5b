// Reads an uploaded session, which is a CSV file with one message on each line.
import csv
import error { Sentence }
import ./auction { Price, Quantity, Shares }
import ./book { Order, Side }
import ./phases { Phase }
import ./replay { Action, Message }
import ./ticks { Tick }
import ./verdicts { Print }

pub const max_file_bytes = 20_000_000
const max_line_bytes = 1_000

// A replay takes no more than this, so a symbol that had more would never be reported.
pub type MessageCount = Int where 0 <= it <= auction.max_messages

pub data Limits {
  messages: MessageCount = auction.max_messages,
  symbols: Size = 5_000,

  // Each uncross reads the whole book, so this bounds how long one symbol can keep a worker.
  uncrosses_per_symbol: Size = 100,
}

// The file's header and one symbol's lines, and the number that each of those lines has in the
// file. Other writers wait while a session is saved, and this is much quicker to save than its
// messages.
pub data Excerpt { text: Text, line_numbers: List<Size> = [] }

pub type Session = Map<Text, Excerpt>

const columns: List<Text> = ["symbol", "type", "order", "price", "quantity"]

// Checks every message, and splits the file by symbol. Fails with a 400 that names the first line
// that can't be read.
pub fn read_session(file: [u8], tick: Tick, limits: Limits = Limits {}) -> Session {
  claim if succeeds {
    every _, excerpt in result { excerpt.line_numbers.size <= auction.max_messages }
  }

  var session: Session = Map(), uncrosses = Map<Text, Int>(), message_count = 0
  each_row(file, row => {
    invariant 0 <= message_count <= limits.messages
    invariant every _, kept in session { kept.line_numbers.size <= message_count }

    (symbol, action) = (row.symbol(), row.action(tick))

    // Only a new upload is refused for this. An earlier version accepted any quantity on a cancel,
    // and in the excerpts that it saved, one that can't be read removes the whole order.
    if action is :cancel(_, none) and not row.cell("quantity").is_empty() {
      fail bad_quantity(row.line)
    }

    edit excerpt = session.get_or_insert_by(symbol, () => Excerpt { text: row.header })
    excerpt.text.add("\n{row.text}")
    excerpt.line_numbers.push(row.line)
    message_count += 1
    if action is :enter(:uncross, _) { uncrosses.increment(symbol) }

    if message_count > limits.messages {
      fail bad_line(row.line, "a session can have at most {limits.messages} messages")
    }

    if session.size > limits.symbols {
      fail bad_line(row.line, "a session can have at most {limits.symbols} symbols")
    }

    if (uncrosses.get(symbol) else 0) > limits.uncrosses_per_symbol {
      fail bad_line(row.line, "a symbol can have at most {limits.uncrosses_per_symbol} uncrosses")
    }
  })

  error.check(message_count > 0, "The session has no messages.")
  session
}

// This doesn't fail for an excerpt that `read_session` made with the same tick.
pub fn Excerpt.messages(self, tick: Tick) -> List<Message> {
  claim if succeeds { result.size <= @line_numbers.size }

  var messages = List<Message>()
  each_row(@text, row => {
    messages.push(Message {
      line: @line_numbers[messages.size],
      text: row.text,
      action: row.action(tick),
    })
  })

  messages
}

fn bad_line(line: Size, why: Sentence) -> error.Error { error.bad_request("Line {line}: {why}.") }

type Row { header: Str, line: Size, text: Str, cells: read csv.LineReader }

fn each_row(file: [u8], use_row: fn(Row) fails error.Error) {
  var cells = csv.named_line_reader(','), line: Size = 0, header = ""
  for with_cr in file.split('\n') {
    line += 1
    text =
      (with_cr.strip_suffix("\r") else with_cr).utf8() else fail bad_line(line, "it isn't UTF-8")
    if text.size > max_line_bytes {
      fail bad_line(line, "it's longer than {max_line_bytes} bytes")
    }

    match cells.add_line(text) {
      :row => use_row(Row { header, line, text, cells })
      :invalid(reason) => fail bad_line(line, reason.message())
      :need_input => if cells.is_mid_row() { fail bad_line(line, "a quote isn't closed") }
    }

    if line == 1 {
      header = text
      if columns.any(name => not cells.names.has(name)) {
        fail bad_line(line, "the header needs the columns symbol, type, order, price and quantity")
      }
    }
  }
}

fn Row.cell(self, column: Str) -> Str {
  (@cells.get(column) else panic("the header has every column")).trim()
}

fn Row.symbol(self) -> Str {
  symbol = @cell("symbol")
  if 1 <= symbol.size <= 32 and symbol.bytes.all(byte => byte is ' '..='~') { return symbol }
  fail bad_line(@line, "a symbol has 1 to 32 printable ASCII characters")
}

fn Row.action(self, tick: Tick) -> Action {
  kind = @cell("type")
  if Side.from_name(kind) is some(side) {
    return :place(Order { id: @order_id(), side, limit: @price(tick), quantity: @quantity() })
  }

  if Phase.from_name(kind) is some(phase) {
    return :enter(phase, if phase == :uncross { @print(tick) } else { none })
  }

  match kind {
    "cancel" => :cancel(@order_id(), read_quantity(@cell("quantity")))
    "reference" =>
      :set_reference(@price(tick) else fail bad_line(@line, "a reference needs a price"))
    else => fail bad_line(
      @line,
      "the type isn't buy, sell, cancel, reference, pre_open, halt, imbalance, uncross or continuous",
    )
  }
}

fn Row.order_id(self) -> Str {
  id = @cell("order")
  if id.is_empty() { fail bad_line(@line, "the order's id is missing") }
  id
}

fn Row.price(self, tick: Tick) -> Price? {
  text = @cell("price")
  if text.is_empty() { return none }
  price = ticks.read_price(text, tick) else fail bad_line(
    @line,
    "the price isn't a whole number of ticks, from 1 to {auction.max_price}",
  )
  price
}

fn Row.quantity(self) -> Quantity {
  read_quantity(@cell("quantity")) else fail bad_quantity(@line)
}

fn read_quantity(text: Str) -> Quantity? { Quantity.of(try text.to_int()) }

fn bad_quantity(line: Size) -> error.Error {
  bad_line(line, "the quantity isn't a whole number from 1 to {auction.max_quantity}")
}

fn Row.print(self, tick: Tick) -> Print? {
  (price, text) = (@price(tick), @cell("quantity"))
  if text.is_empty() { return Print { price: some(try price) } }
  if text.to_int() is some(number)
      and Shares.of(number) is some(volume)
      and (price is not none or volume == 0) {
    return Print { price, volume }
  }

  fail bad_line(
    @line,
    "an uncross's quantity is a whole number from 0 up, and needs a price unless it's 0",
  )
}
