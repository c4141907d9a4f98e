import ../rules/tally { day_length }
import ./format

// The hours, for any drawing whose width is the day.
pub view Axis() {
  <div class="axis" aria-hidden="true">
    for quarter in 0..=4 {
      <span style.left="{quarter * 25}%">{format.clock(quarter * day_length / 4)}</span>
    }
  </div>
}
