// The pencils that are on their way to one step, or waiting for it.
import ./plan { Treatment }
import ./preference { Time }

// `history` is all that has been done to it. On a belt, `since` is when it left the last booth,
// which is still to come while that booth is working on it. In a heap, it's when it got there.
pub data Pencil { serial: Size, history: List<Treatment> = [], coated_at: Time = 0, since: Time }

pub fn Pencil.treat(edit self, treatment: Treatment, done_at: Time) {
  claim @history == old @history + [treatment]

  @history.push(treatment)
  @since = done_at
  if treatment is :coat(_) { @coated_at = done_at }
}

// A belt, and the heap at its end. Both lists have their oldest pencil first.
pub type Lane {
  pub readonly history: List<Treatment>,
  pub readonly riding: List<Pencil> = [],
  pub readonly waiting: List<Pencil> = [],
}
  // All the pencils in a lane have been through just the same.
  claim every pencil in @riding { pencil.history == @history }
  claim every pencil in @waiting { pencil.history == @history }
  claim every later in 0..@riding.size {
    every earlier in 0..later { @riding[earlier].since <= @riding[later].since }
  }

pub fn Lane.new(history: [Treatment]) -> Lane {
  claim result.history == history and result.count() == 0

  Lane { history }
}

pub fn Lane.count(self) -> Int { @riding.size + @waiting.size }

// After a change of route, a pencil can be ready before one that another booth took earlier.
pub fn Lane.board(edit self, take pencil: Pencil) {
  proved require pencil.history == @history

  var place = @riding.size
  while place > 0 and @riding[place - 1].since > pencil.since { place -= 1 }
  @riding.insert(place, pencil)
}

// Tips the pencils that have ridden for `travel` seconds onto the heap.
pub fn Lane.unload(edit self, now: Time, travel: Size) {
  claim @count() == old @count() and @history == old @history
  claim every pencil in @riding { now - pencil.since < travel }

  while @riding.size > 0 and @riding[0].since <= now - travel {
    var pencil = @riding.remove(0)
    pencil.since = now
    @waiting.push(pencil)
  }
}

pub fn Lane.pull(edit self, place: Size) -> Pencil {
  proved require place < @waiting.size

  @waiting.remove(place)
}

// Empties the heap, and returns how many were in it.
pub fn Lane.clear_heap(edit self) -> Size {
  count = @waiting.size
  @waiting.clear()
  count
}
