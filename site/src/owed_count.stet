// How many settled claims are owed more and aren't on hold, for the staff's menu. Counting them
// reads every settlement, so it's done now and then, and not after everyone's every change.
import ../../src/top_ups

pub var count = 0

pub action refresh() {
  restart if running

  // The screen's own queries tell the person of an outage, so the last count just stays.
  @count = await Server.top_ups.count() catch _ { return }
}
