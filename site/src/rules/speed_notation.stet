// A Retime's speed as people type it, such as "150%" or "1/3".
import ./decimals
import ./effects { Speed, Term }

pub type SpeedError = unreadable | not_above_zero | too_extreme

type Percent = Decimal(2)

// A percentage is counted in hundredths, so this is 100%.
const full_speed = 10_000

// A speed is never rounded, so it's a fraction unless two decimals give its percentage exactly.
pub fn write(speed: Speed) -> Text {
  scaled = Int(speed.frames_in) * full_speed
  if scaled % speed.frames_out == 0 { return "{decimals.write(scaled / speed.frames_out, 2)}%" }

  common = speed.frames_in.gcd(speed.frames_out)
  "{speed.frames_in / common}/{speed.frames_out / common}"
}

// A bare "2" could mean 2% or twice the speed, and a wrong guess would order the wrong frames.
pub fn read(text: Str) -> Speed fails SpeedError {
  (top, bottom) = fraction_in(text.trim()) else fail SpeedError.unreadable
  if top <= 0 or bottom <= 0 { fail SpeedError.not_above_zero }

  common = top.gcd(bottom)
  Speed {
    frames_in: Term.of(top / common) else fail SpeedError.too_extreme,
    frames_out: Term.of(bottom / common) else fail SpeedError.too_extreme,
  }
}

fn fraction_in(text: Str) -> (Int, Int)? {
  if text.strip_suffix("%") is some(number) {
    return ((try Percent.read(number.trim())).units, full_speed)
  }

  (top, bottom) = text.cut('/')
  (try top.trim().to_int(), try (try bottom).trim().to_int())
}

expect write(Speed { frames_in: 3, frames_out: 2 }) == "150%"
expect write(Speed { frames_in: 1, frames_out: 8 }) == "12.5%"
expect write(Speed { frames_in: 3305, frames_out: 10_000 }) == "33.05%"
expect write(Speed { frames_in: 1, frames_out: 3 }) == "1/3"
expect write(Speed { frames_in: 2, frames_out: 18 }) == "1/9"
