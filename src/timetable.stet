// Periods and their twelfths go by the time since the broker started, and nothing else. A tick,
// which works out the risers, is due at the start of each twelfth, but may be late or skipped.
import ./activity { recent_periods, twelfths_per_period }

pub type Period = Duration where 1s <= it <= 24h, "has to be from 1s to 24h"

pub data Timetable { started: MonotonicTime, period: Period }

// How many whole twelfths have passed.
pub fn Timetable.twelfths_at(self, now: MonotonicTime) -> Size {
  claim if now >= @started { result / 12 == (now - @started).micros() / @period.micros() }

  elapsed = max(now - @started, 0s).micros()
  period = @period.micros()
  elapsed / period * twelfths_per_period + elapsed % period * twelfths_per_period / period
}

pub fn Timetable.start_of(self, twelfth: Size) -> MonotonicTime {
  into_period = (@period.micros() * (twelfth % twelfths_per_period)).ceil_div(twelfths_per_period)
  @started + @period * (twelfth / twelfths_per_period) + 1us * into_period
}

// When to work out the risers next, if the last time took from `began` to `ended`. Ticks that were
// missed are skipped. Clients get twice as long as it took, so that the posts which it held up
// can't make a steady tag look twice as busy. Ten periods are enough for those to be read, and to
// stop being recent.
pub fn Timetable.next_tick(self, began: MonotonicTime, ended: MonotonicTime) -> MonotonicTime {
  rest = min((ended - began) * 2, @period * 2 * recent_periods)
  max(@start_of(@twelfths_at(began) + 1), ended + rest)
}
