// A plan that has been set out on the floor.
import ../rules/plan { Plan }
import ./grid { Area, Cell, Place }

// A belt runs straight for this many cells on each side of a machine's middle.
pub const apron = 3

pub type Machine = hopper | crate | booth(Size)

// `places` has one for each of the plan's booths.
pub data Design { plan: Plan, places: List<Place>, hopper: Place, crate: Place }
  where places.size == plan.booths.size

// The floor that a machine takes up. A booth has a slot for each visit, and they run side by side
// from its left to its right.
pub data Footprint { place: Place, slots: Int }

pub fn Footprint.slot(self, slot: Int) -> Place {
  Place { ..@place, cell: @place.cell.toward(@place.heading.right(), slot - (@slots - 1) / 2) }
}

pub fn Footprint.moved_to(self, cell: Cell) -> Footprint {
  Footprint { ..self, place: Place { ..@place, cell } }
}

pub fn Footprint.body(self) -> Area { @reaching(1) }

// The body with its aprons, where no other machine may stand.
pub fn Footprint.clearance(self) -> Area { @reaching(apron) }

fn Footprint.reaching(self, cells: Int) -> Area {
  Area.between(
    @slot(-1).cell.toward(@place.heading, -cells),
    @slot(@slots).cell.toward(@place.heading, cells),
  )
}

pub fn Design.machines(self) -> List<Machine> {
  [Machine.hopper, Machine.crate] + List.filled_by(@places.size, booth => Machine.booth(booth))
}

pub fn Design.footprint(self, machine: Machine) -> Footprint {
  match machine {
    :hopper => Footprint { place: @hopper, slots: 1 }
    :crate => Footprint { place: @crate, slots: 1 }
    :booth(booth) => Footprint { place: @places[booth], slots: max(@plan.visits(booth).size, 1) }
  }
}

pub fn Design.place_of(self, machine: Machine) -> Place { @footprint(machine).place }

pub fn Design.machine_at(self, cell: Cell) -> Machine? {
  @machines().first_where(machine => @footprint(machine).body().has(cell))
}

// The middle of the slot where a step is done.
pub fn Design.slot_of(self, step: Size) -> Place {
  booth = @plan.steps[step].booth
  @footprint(:booth(booth)).slot(@plan.steps[..step].count(earlier => earlier.booth == booth))
}

// Every place that a pencil passes, from the hopper to the crate. A belt joins each to the next.
pub fn Design.stops(self) -> List<Place> {
  [@hopper] + List.filled_by(@plan.steps.size, step => @slot_of(step)) + [@crate]
}

// Whether two designs need just the same belts.
pub fn Design.is_laid_out_as(self, other: Design) -> Bool {
  @stops() == other.stops() and @places == other.places
}

// Whether a student could see no difference between two designs. The steps' turns only show as the
// order of a booth's visits, and only while that's its preference.
pub fn Design.looks_like(self, other: Design) -> Bool {
  (@places, @hopper, @crate) == (other.places, other.hopper, other.crate)
    and @plan.as_shown() == other.plan.as_shown()
}

// The number that each booth had one edit ago, or none if it's new. An edit that adds or removes a
// booth moves no other, so they're known by their places. Any other edit keeps their numbers.
pub fn Design.booths_in(self, earlier: Design) -> List<Size?> {
  if @places.size == earlier.places.size {
    return List.filled_by(@places.size, booth => some(booth))
  }

  @places.map(place => earlier.places.find(place))
}

// Whether every machine is inside the walls, and clear of the others.
pub fn Design.has_room(self) -> Bool {
  areas = @machines().map(machine => @footprint(machine).clearance())
  for index, area in areas {
    if not area.is_on_floor() or areas[..index].any(other => other.overlaps(area)) { return false }
  }

  true
}
