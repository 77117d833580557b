// Rounds figures for publication.

// Figures are shown in multiples of this, so 1 leaves them as they are.
pub type Step = Int where 1 <= it <= 1_000_000

pub fn nearest(figure: Int, step: Step) -> Int {
  claim result % step == 0

  // No multiple is nearer, and a half goes up.
  claim -step < 2 * (result - figure) <= step

  (figure + step / 2).floor_div(step) * step
}

// For a figure of all farms, which mustn't be shown as fewer than were seen.
pub fn covering(figure: Int, farms_seen: Int, step: Step) -> Int {
  require farms_seen <= figure
  claim result % step == 0 and result >= farms_seen

  // It's the nearest multiple if that's enough, and otherwise the next one.
  spec closest = nearest(figure, step)
  claim result == if closest >= farms_seen { closest } else { closest + step }

  // Either way, a reader is never off by a whole step.
  claim figure - step < result < figure + step

  max(nearest(figure, step), farms_seen.round_up(step))
}
