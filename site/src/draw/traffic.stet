// Where each of the factory's pencils is drawn. There's just one stick for each.
import math { pi }
import shading { direction, floor, ln, saturate, sin, smoothstep }
import ../floor/pile { Pile, jitter }
import ../floor/track { Pose }
import ../world { World }
import ./ink { shadow_direction }
import ./pencils { Finish, Stick }

pub fn riding(world: World) -> List<Stick> {
  var sticks = List<Stick>()
  for step, lane in world.factory.lanes {
    belt = world.tracks[step]
    finish = Finish.after(lane.history, step == world.tracks.size - 1)

    // In their true order, each pencil of a tight bunch would hide all but the point of the last.
    shuffled = lane.riding.map(pencil => (jitter(pencil.serial, 3), pencil.serial, pencil.since))
    for (_, serial, since) in shuffled.sorted_by(it => it.0) {
      seconds = F32(F64(world.factory.now - since) + world.spare)
      pose = belt.pose_at(track.distance_in(seconds).clamp(0, belt.length))
      sticks.push(Stick { pose: askew(pose, serial), finish })
    }
  }

  sticks
}

// No pencil lies quite straight on its belt.
fn askew(pose: Pose, serial: Size) -> Pose {
  Pose {
    at: pose.at + pose.heading.perpendicular() * ((jitter(serial, 1) - 0.5) * 0.5),
    heading: pose.heading.rotate(direction((jitter(serial, 2) - 0.5) * 0.3)),
  }
}

// Big heaps come first, so that they don't bury small ones. Only a rough size counts, or two heaps
// that are nearly equal would flicker over each other.
pub fn waiting(world: World) -> List<Stick> {
  var sticks = List<Stick>()
  steps = List.filled_by(world.factory.lanes.size, step => step)
  for step in steps.sorted_by(step => -floor(ln(world.motion.heaps[step] + 20))) {
    add_heap(edit sticks, world, step)
  }

  sticks
}

// The top of a heap is in the air while its size is changing: on its way up from the mouth if the
// heap is growing, and on its way down to it if it's shrinking.
fn add_heap(edit sticks: List<Stick>, world: World, step: Size) {
  (lane, heap) = (world.factory.lanes[step], Pile.at_step(world.design, step))
  finish = Finish.after(lane.history, false)
  count = lane.waiting.size
  lag = world.motion.heaps[step] - F32(count)
  for index in 0..count {
    spot = heap.spot(index)
    from_top = F32(count - index) - 0.5
    flight = saturate(1 - from_top / max(lag.abs(), 0.01))
    sticks.push(Stick {
      pose: toward_mouth(spot, heap, smoothstep(0, 1, flight)),
      finish,
      light: light_on(spot, heap, index, count),
      height: sin(flight * pi),
    })
  }
}

fn toward_mouth(spot: Pose, heap: Pile, flight: F32) -> Pose {
  if flight == 0 { return spot }
  turn = spot.heading.cross(heap.heading).atan2(spot.heading.dot(heap.heading))
  Pose {
    at: spot.at.mix(heap.mouth + heap.heading, flight),
    heading: spot.heading.rotate(direction(turn * flight)),
  }
}

// A heap is a hill, which is darker on the side away from the light, and deep down.
fn light_on(spot: Pose, heap: Pile, index: Size, count: Size) -> F32 {
  slope = (spot.at - heap.center(count)).dot(shadow_direction) / (pile.radius(count) + 2)
  depth = F32(count - index) / F32(count + 80)
  min(1.08 - slope * 0.3 - depth * 0.4, 1.1)
}
