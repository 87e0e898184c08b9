// Where the pieces are along one direction of the paper. The layout moves them only through an
// Axis, and an Axis can't hold them in the wrong order.

// One piece's place on an axis. `truth` is its place on the stage, in centimeters, and `at` is its
// place on the paper, which has to stay from `low` to `high`.
pub data Slot { truth: Int, at: Int, low: Int, high: Int }

// For each centimeter that one piece is beyond another on the stage, it stays at least `lead`
// beyond it on the paper. So a difference that's plain on the stage can't shrink to nothing, and
// pieces that are level stay level.
pub type Axis { pub readonly slots: List<Slot>, pub readonly lead: Int }
  claim @lead >= 1
  claim every slot in @slots { slot.low <= slot.at <= slot.high }
  claim every a in @slots {
    every b in @slots {
      if a.truth <= b.truth { slack(a, @lead) <= slack(b, @lead) }
    }
  }

// What's left of a slot's place once its lead is taken off. It never falls along an axis.
fn slack(slot: Slot, lead: Int) -> Int { slot.at - slot.truth * lead }

pub proof fn keeps_order(axis: Axis, i: Size, j: Size) {
  require i < axis.slots.size and j < axis.slots.size
  claim (axis.slots[i].truth < axis.slots[j].truth) == (axis.slots[i].at < axis.slots[j].at)
}

// At least a quarter of each true distance is kept.
pub fn least_lead(per_cm: Int) -> Int { per_cm.ceil_div(4) }

// The slots have to start true to scale.
pub fn Axis.new(take slots: List<Slot>, origin: Int, per_cm: Int) -> Axis {
  require per_cm >= 1 and slots.all(slot => slot.at == origin + slot.truth * per_cm)
  proved require every slot in slots { slot.low <= slot.at <= slot.high }
  claim result.slots == slots

  Axis { slots, lead: least_lead(per_cm) }
}

// Moves a piece by `distance`, and carries along any others that it would come too near to passing.
// It stops short if one of them reaches its limit, and returns how far it went.
pub fn Axis.shove(edit self, index: Size, distance: Int) -> Int {
  claim @slots.size == old @slots.size
  claim every i in 0..@slots.size { @slots[i] == Slot { ..old @slots[i], at: @slots[i].at } }

  if distance == 0 { return 0 }
  (lead, truth) = (@lead, @slots[index].truth)
  start = slack(@slots[index], lead)
  end = @reachable_slack(truth, start, start + distance)
  @slots = @slots.map(slot => carried(slot, truth, end, lead))
  end - start
}

// The nearest to `wanted` that a piece's slack can get, without taking any piece past its limit.
fn Axis.reachable_slack(self, truth: Int, start: Int, wanted: Int) -> Int {
  proved require any slot in @slots { slot.truth == truth and slack(slot, @lead) == start }
  claim min(start, wanted) <= result <= max(start, wanted)
  claim every slot in @slots {
    (if wanted > start and slot.truth >= truth { result <= slot.high - slot.truth * @lead })
      and (if wanted < start and slot.truth <= truth { result >= slot.low - slot.truth * @lead })
  }

  var end = wanted
  for slot in @slots {
    if wanted > start and slot.truth >= truth { end = min(end, slot.high - slot.truth * @lead) }
    if wanted < start and slot.truth <= truth { end = max(end, slot.low - slot.truth * @lead) }
  }

  end
}

// Where a slot has to be, once the piece at `truth` has the slack `end`.
fn carried(slot: Slot, truth: Int, end: Int, lead: Int) -> Slot {
  is_in_the_way = (slot.truth >= truth and slack(slot, lead) < end)
    or (slot.truth <= truth and slack(slot, lead) > end)
  if is_in_the_way { Slot { ..slot, at: end + slot.truth * lead } } else { slot }
}
