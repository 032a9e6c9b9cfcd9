// What the log means for claims, which staff are shown beside it.
import icons { Icon }
import ../../src/top_ups

pub view OwedMoreAlert() {
  live count = Server.top_ups.count()

  if @count is some(owed) and owed > 0 {
    <div class="alert warning">
      <Icon name={icons.trending_up}/>
      <a href="/owed-more">
        "{owed.with_noun("settled claim is", "settled claims are")} now owed more"
      </a>
    </div>
  }
}
