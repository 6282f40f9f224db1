// The pencils that are on their way to one step, or waiting for it.
import ./plan { Treatment }
import ./preference { Time }

// The seconds that a pencil takes to ride a belt.
pub type Travel = Int where 1 <= it

// `history` is all that has been done to it. On a belt, `since` is when it left the last booth,
// which is still to come while that booth is working on it. In a heap, it's when it got there.
pub data Pencil {
  serial: Size,
  history: List<Treatment> = [],
  poured_at: Time = 0,
  coated_at: Time = 0,
  since: Time,
}

pub fn Pencil.treat(edit self, treatment: Treatment, done_at: Time) {
  claim @history == old @history + [treatment] and @serial == old @serial and @since == done_at
  claim @coated_at == if treatment is :coat(_) { done_at } else { old @coated_at }
  claim @poured_at == old @poured_at

  @history.push(treatment)
  @since = done_at
  if treatment is :coat(_) { @coated_at = done_at }
}

// A belt, and the heap at its end. Both lists have their oldest pencil first.
pub type Lane {
  pub readonly history: List<Treatment>,
  pub readonly riding: List<Pencil> = [],
  pub readonly waiting: List<Pencil> = [],
}
  // All the pencils in a lane have been through just the same.
  claim every pencil in @riding { pencil.history == @history }
  claim every pencil in @waiting { pencil.history == @history }
  claim is_oldest_first(@riding)

pub spec fn is_oldest_first(pencils: [Pencil]) -> Bool {
  every later in 0..pencils.size {
    every earlier in 0..later { pencils[earlier].since <= pencils[later].since }
  }
}

pub spec fn Lane.has_queued_by(self, now: Time) -> Bool {
  is_oldest_first(@waiting) and every pencil in @waiting { pencil.since <= now }
}

pub fn Lane.new(history: [Treatment]) -> Lane {
  claim result.history == history and result.count() == 0

  Lane { history }
}

pub fn Lane.count(self) -> Int { @riding.size + @waiting.size }

// After a change of route, a pencil can be ready before one that another booth took earlier.
pub fn Lane.board(edit self, take pencil: Pencil) {
  proved require pencil.history == @history
  claim @waiting == old @waiting and @history == old @history
  claim is_permutation(@riding, old @riding + [old pencil])
  claim if every other in old @riding { other.since <= (old pencil).since } {
    @riding == old @riding + [old pencil]
  }

  var place = @riding.size
  while place > 0 and @riding[place - 1].since > pencil.since { place -= 1 }
  @riding.insert(place, pencil)
}

// Tips the pencils that have ridden for `travel` seconds onto the heap.
pub fn Lane.unload(edit self, now: Time, travel: Size) {
  claim @count() == old @count() and @history == old @history
  claim every pencil in @riding { now - pencil.since < travel }
  claim if (old self).has_queued_by(now) { @has_queued_by(now) }
  claim @riding == (old self).belt_at(now, travel) and @waiting == (old self).heap_at(now, travel)

  while @riding.size > 0 and @riding[0].since <= now - travel {
    var pencil = @riding.remove(0)
    pencil.since = now
    @waiting.push(pencil)
  }
}

// The pencils that are still on the belt at a later time, if none boards meanwhile.
pub spec fn Lane.belt_at(self, now: Time, travel: Int) -> [Pencil] {
  @riding.filter(pencil => now - pencil.since < travel)
}

// The heap, with the other pencils from the belt on top. Those have only just begun to wait.
pub spec fn Lane.heap_at(self, now: Time, travel: Int) -> [Pencil] {
  arrivals = @riding.filter(pencil => now - pencil.since >= travel)
  @waiting + arrivals.map(pencil => Pencil { ..pencil, since: now })
}

pub fn Lane.pull(edit self, place: Size) -> Pencil {
  proved require place < @waiting.size

  @waiting.remove(place)
}

// Empties the heap, and returns how many were in it.
pub fn Lane.clear_heap(edit self) -> Size {
  count = @waiting.size
  @waiting.clear()
  count
}
