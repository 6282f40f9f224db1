// The floor remembers where booths have stood starved. A stain stays put if its booth is moved.
import shading { ln }
import ../rules/plan { seconds_per_hour }
import ./grid { Area }

// Past this many, a new stain takes the place of the faintest that's dry.
const most_stains = 40

// `seconds` is how long a booth has starved on just this spot, and it's wet if one is starving now.
pub data Stain { under: Area, seconds: F32, is_wet: Bool }

// How far a stain has crept out from under its booth. It slows down, so it never covers the floor.
pub fn Stain.reach(self) -> F32 { 1.25 * ln(1 + @seconds / F32(seconds_per_hour) * 1.5) }

pub type Stains { pub readonly all: List<Stain> = [] }

pub fn Stains.new() -> Stains { Stains {} }

// `starved` has the floor under each booth that's starving.
pub fn Stains.soak(edit self, starved: [Area], seconds: F32) {
  // Every starved booth has a wet stain under it, and no other stain is wet or new.
  claim every under in starved { @is_wet_at(under) }
  claim every stain in @all {
    if stain.is_wet { starved.has(stain.under) }
  }

  claim every stain in @all {
    stain.is_wet or any was in old @all { was.under == stain.under }
  }

  claim @remembers(old self) and @all.size >= min(old @all.size, 40)

  for edit stain in @all { stain.is_wet = false }
  for under in starved { @drip(under, seconds) }
  while @all.size > most_stains {
    dry = List.filled_by(@all.size, k => k).filter(k => not @all[k].is_wet)
    _ = @all.remove(dry.min_by(k => @all[k].seconds) else break)
  }
}

pub spec fn Stains.is_wet_at(self, under: Area) -> Bool {
  any stain in @all { stain.under == under and stain.is_wet }
}

// No stain is forgotten until the floor has its forty.
pub spec fn Stains.remembers(self, earlier: Stains) -> Bool {
  @all.size >= 40 or every was in earlier.all {
    any stain in @all { stain.under == was.under }
  }
}

fn Stains.drip(edit self, under: Area, seconds: F32) {
  if edit @all.first_where(stain => stain.under == under) is some(stain) {
    stain.seconds += seconds
    stain.is_wet = true
  } else {
    @all.push(Stain { under, seconds, is_wet: true })
  }
}
