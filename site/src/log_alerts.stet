// What the log means for claims, which staff are shown beside it.
import icons { Icon }
import time { Date }
import ../../share/wording
import ../../src/desk
import ../../src/top_ups

pub view OwedMoreAlert(train_id: Text, day: Date) {
  live count = Server.top_ups.count_on_run(train_id, day)

  if @count is some(owed) and owed > 0 {
    <div class="alert warning">
      <Icon name={icons.trending_up}/>
      <a href="/owed-more">
        "{owed.with_noun("settled claim is", "settled claims are")} now owed more for this train"
      </a>
    </div>
  }
}

pub view AwaitedArrivals() {
  live listed = Server.desk.awaited_arrivals()

  if @listed is some(arrivals) and not arrivals.is_empty() {
    <div class="alert warning">
      <Icon name={icons.hourglass}/>
      <div class="awaited">
        <b>"Claims are waiting for these arrivals to be logged"</b>
        for i, awaited in arrivals key i {
          stop = awaited.stop
          <p>
            <a href="/log/{stop.train_id}/{stop.day}">
              "{awaited.train} at {stop.station}, {wording.short_day(stop.day)}"
            </a>
            " · {awaited.claims.with_noun("claim", "claims")}"
          </p>
        }
      </div>
    </div>
  }
}
