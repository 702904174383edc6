// Times, as stewards write them and as a rehearsal counts them.

// Minutes since the first midnight. Hours go on past 23, so that a plan can run through the night.
pub type Minute = Int where 0 <= it < 100 * 60

// Steps of the rehearsal since the first midnight.
pub type Tick = Int

pub const minutes_per_day = 24 * 60
pub const tick_seconds = 3
pub const ticks_per_minute = 60 / tick_seconds

pub fn tick_of(minute: Minute) -> Tick {
  claim result * tick_seconds == minute * 60

  minute * ticks_per_minute
}

// Reads a time such as 08:05, 8:05 or 25:30.
pub fn parse(text: Str) -> Minute? {
  (hour_digits, some(minute_digits)) = text.cut(':') else return none
  if hour_digits.size > 2 or minute_digits.size != 2 { return none }
  hours = try hour_digits.parse_digits(10)
  minutes = try minute_digits.parse_digits(10)
  if minutes >= 60 { return none }
  Minute.of(hours * 60 + minutes)
}

pub fn format(minute: Int) -> Text { "{(minute / 60).zero_pad(2)}:{(minute % 60).zero_pad(2)}" }

// Gives the minute that the tick is in.
pub fn format_tick(tick: Tick) -> Text { format(tick / ticks_per_minute) }
