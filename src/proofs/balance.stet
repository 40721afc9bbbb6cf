// Why matching one heat, given the others' totals, is the same as choosing among whole draws.
part of balance

// `others` is each crew's total without the heat, which is then drawn as `matched`.
proof fn redrawn(
  plan: Schedule,
  penalties: [u32],
  lanes: [List<Int>],
  heat: Int,
  others: [Int],
  matched: [Int],
) {
  require 0 <= heat < plan.heats.size, lanes.size == plan.heats.size, others.size == plan.crews.size
  require every crew in 0..others.size {
    others[crew]
      == plan.carried[crew]
        + draw.total_of(crew, plan.heats, lanes, penalties)
        - draw.penalty_of(crew, plan.heats[heat], lanes[heat], penalties)
  }

  claim matching.totals_after(others, plan.heats[heat], matched, penalties)
    == draw.totals_of(plan, penalties, lanes.with_item_at(heat, matched))
  claim matching.spread_after(others, plan.heats[heat], matched, penalties)
    == draw.spread_of(plan, penalties, lanes.with_item_at(heat, matched))
}
