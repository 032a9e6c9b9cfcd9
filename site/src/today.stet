// The railway's date, which moves on if a screen is left open overnight.
import ../../share/rail_time

pub var day = rail_time.today(Clock.now())

task follow_clock {
  loop {
    await sleep(30s)
    @day = rail_time.today(Clock.now())
  }
}
