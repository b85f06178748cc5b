// Converts between prices as people write them and the whole ticks that a replay counts in.
import ./auction { Price }

pub type Amount = Decimal(4)

// The step between one price and the next.
pub type Tick = Amount where 0 < it <= 100

pub fn read_tick(text: Str) -> Tick? { Tick.of(try Amount.read(text)) }

// Writes a tick as people do, such as "2.5" where its own `text` is "2.5000".
pub fn tick_text(tick: Tick) -> Text { amount_text(tick, tick) }

// Returns none unless `text` is a positive multiple of the tick that's in range.
pub fn read_price(text: Str, tick: Tick) -> Price? {
  amount = try Amount.read(text)
  if amount.units % tick.units != 0 { return none }
  Price.of(amount.units / tick.units)
}

pub fn amount_of(price: Price, tick: Tick) -> Amount { Amount.units(price * tick.units) }

pub fn price_text(price: Price, tick: Tick) -> Text { amount_text(amount_of(price, tick), tick) }

// Writes a multiple of the tick with as many places as the tick has.
pub fn amount_text(amount: Amount, tick: Tick) -> Text {
  var text = amount.text(), step = tick.units
  while step % 10 == 0 and text.has('.') {
    text = text.trim_suffix("0").trim_suffix(".")
    step /= 10
  }

  text
}
