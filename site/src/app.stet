// Seven Coats of Yellow: a pencil factory that can choke with time to spare.
import ./ui/stage { Stage }

view Page() {
  <main><Stage/></main>
}
