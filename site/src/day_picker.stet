// Chooses the day that a screen is about.
import icons { Icon }
import time { Date }
import ../../share/rail_time { Day }
import ./today

pub view DayPicker(day: Date, on.pick: Date) {
  <div class="row">
    <button class="icon" aria-label="Day before" on.click={on.pick(rail_time.day_before(day))}>
      <Icon name={icons.chevron_left}/>
    </button>
    // A year that's only half typed isn't a Day, and is ignored.
    <input
      type="date"
      aria-label="Day"
      value={day}
      on.change={if Day.of(value) is some(picked) { on.pick(picked) }}
    />
    <button class="icon" aria-label="Day after" on.click={on.pick(rail_time.day_after(day))}>
      <Icon name={icons.chevron_right}/>
    </button>
    <button disabled={day == today.day} on.click={on.pick(today.day)}>"Today"</button>
  </div>
}
