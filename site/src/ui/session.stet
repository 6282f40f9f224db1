// The factory that the page is showing, and the ways that the page can change it.
import ../lessons { Lesson }
import ../world { World, seconds_per_second }

// A hidden tab gets no frames, so no more than this many milliseconds are made up for.
const longest_frame = 100.0

pub var world = World.of(Lesson.seven_coats)

task run_factory {
  var last_frame = await Window.next_frame()
  loop {
    now = await Window.next_frame()
    @world.advance(min(now - last_frame, longest_frame) / 1000.0 * seconds_per_second)
    last_frame = now
  }
}
