// A maker's plants and lot code patterns, and all that one of its codes could mean.
import ./days { Day }
import ./lot_code { Clues, Code, Pattern }

const days_in_stretch = 32

// `codes` are what the plant is called in lot codes. Certificates and notices use its name.
pub data Plant { name: Text, codes: List<Text> }

// A pattern and when it was in use. If it doesn't print the plant, `plants` are those that use it.
pub data Scheme { pattern: Pattern, plants: List<Text>, used_from: Day, used_to: Day? }

pub data Maker { name: Text, plants: List<Plant> = [], schemes: List<Scheme> = [] }

// A plant by its name, or a plant code that isn't on file.
pub type Origin = plant(Text) | unlisted(Text)

// One thing that a code could mean.
pub data Reading { origin: Origin, day: Day }

spec fn was_in_use(scheme: Scheme, day: Day) -> Bool {
  scheme.used_from <= day and if scheme.used_to is some(last) { day <= last } else { true }
}

// The scheme was in use that day, and would have printed this code on a lot from that plant.
pub spec fn would_print(maker: Maker, scheme: Scheme, code: Code, reading: Reading) -> Bool {
  was_in_use(scheme, reading.day)
    and scheme.pattern.prints(code, reading.day)
    and is_origin(maker, scheme, scheme.pattern.plant_code_in(code), reading.origin)
}

// A plant code stands for each plant that has it, and is unlisted if there's none.
spec fn is_origin(maker: Maker, scheme: Scheme, printed: [u8], origin: Origin) -> Bool {
  if not scheme.pattern.prints_plant() { return origin is :plant(name) and scheme.plants.has(name) }
  match origin {
    :plant(name) => any plant in maker.plants { plant.name == name and has_code(plant, printed) }
    :unlisted(code) => code.bytes == printed
      and every plant in maker.plants { not has_code(plant, printed) }
  }
}

spec fn has_code(plant: Plant, printed: [u8]) -> Bool {
  any code in plant.codes { code.bytes == printed }
}

// Returns every reading of the code, once each. A carton that's at the door can't have been made
// after today.
pub fn Maker.readings(self, code: Code, today: Day) -> List<Reading> {
  claim every reading: Reading {
    result.has(reading)
      == (reading.day <= today
        and any scheme in @schemes { would_print(self, scheme, code, reading) })
  }

  var found = Set<Reading>()
  for at, scheme in @schemes {
    invariant every reading: Reading {
      found.has(reading)
        == (reading.day <= today
          and any done in @schemes[..at] { would_print(self, done, code, reading) })
    }

    clues = scheme.pattern.read(code) else continue
    add_each_pair(edit found, @origins(scheme, clues), scheme.days(clues, today))
  }

  found.keys()
}

// Whether the code has a reading at a plant that's on file. This is asked of every withdrawn lot at
// each carton, so it doesn't list them all.
pub fn Maker.could_have_made(self, code: Code, today: Day) -> Bool {
  claim result == any scheme in @schemes { has_made(self, scheme, code, today) }

  @schemes.any(scheme => @could_have_made_by(scheme, code, today))
}

pub spec fn has_made(maker: Maker, scheme: Scheme, code: Code, today: Day) -> Bool {
  any reading: Reading {
    reading.origin is :plant(_)
      and reading.day <= today
      and would_print(maker, scheme, code, reading)
  }
}

fn Maker.could_have_made_by(self, scheme: Scheme, code: Code, today: Day) -> Bool {
  claim result == has_made(self, scheme, code, today)

  clues = scheme.pattern.read(code) else return false
  origins = @origins(scheme, clues)
  origin = origins.first_where(one => one is :plant(_)) else return false
  day = scheme.latest_day(clues, today) else return false
  prove would_print(self, scheme, code, Reading { origin, day })
  true
}

// Whether a pattern that was in use that day could tell that a carton is from this plant.
pub fn Maker.can_trace(self, plant: Text, day: Day) -> Bool {
  // It's true wherever some code has that reading.
  claim every code: Code {
    every scheme in @schemes {
      if would_print(self, scheme, code, Reading { origin: :plant(plant), day }) { result }
    }
  }

  // It's false if no pattern was in use then, or if nothing on file ties one to the plant.
  claim if result {
    any scheme in @schemes {
      was_in_use(scheme, day)
        and if scheme.pattern.prints_plant() {
          any one in @plants { one.name == plant and one.codes.size > 0 }
        } else {
          scheme.plants.has(plant)
        }
    }
  }

  @schemes.any(scheme => {
    scheme.used_from <= day <= (scheme.used_to else day) and @can_name(scheme, plant)
  })
}

fn Maker.can_name(self, scheme: Scheme, name: Text) -> Bool {
  if not scheme.pattern.tells_plant() { return scheme.plants.has(name) }
  @plants.any(
    plant => plant.name == name and plant.codes.any(code => scheme.pattern.has_room_for(code))
  )
}

fn add_each_pair(edit found: Set<Reading>, origins: [Origin], possible_days: [Day]) {
  claim every reading: Reading {
    found.has(reading)
      == ((old found).has(reading)
        or (origins.has(reading.origin) and possible_days.has(reading.day)))
  }

  for origin in origins {
    found.extend(possible_days.map(day => Reading { origin, day }))
  }
}

// Trying every day can't overlook one, whichever parts of the date the code leaves out. This runs
// for every delivery at each look-up, so it skips stretches that are in the wrong year.
fn Scheme.days(self, clues: Clues, today: Day) -> List<Day> {
  claim every day: Day {
    result.has(day) == (day <= today and was_in_use(self, day) and clues.allow(day))
  }

  end = min(@used_to else today, today) + 1
  var found = List<Day>(), first: Int = @used_from
  while first < end {
    invariant @used_from <= first
    invariant every day: Day {
      found.has(day) == (day < first and day < end and @used_from <= day and clues.allow(day))
    }

    next = min(first + days_in_stretch, end)
    if not clues.rule_out(first, next - 1) {
      for day in first..next {
        if clues.fit(day) { found.push(day) }
      }
    }

    first = next
  }

  found
}

fn Scheme.latest_day(self, clues: Clues, today: Day) -> Day? {
  claim if result is some(day) { day <= today and was_in_use(self, day) and clues.allow(day) }
  claim if result is none {
    every day: Day {
      not (day <= today and was_in_use(self, day) and clues.allow(day))
    }
  }

  for day in reverse @used_from..min(@used_to else today, today) + 1 {
    if clues.fit(day) { return day }
  }

  none
}

fn Maker.origins(self, scheme: Scheme, clues: Clues) -> List<Origin> {
  claim every origin: Origin {
    result.has(origin) == is_origin(self, scheme, clues.plant_code.bytes, origin)
  }

  if not scheme.pattern.tells_plant() { return scheme.plants.map(name => Origin.plant(name)) }
  named = @plants.filter(plant => plant.codes.has(clues.plant_code))

  // An unknown plant is still a reading. Dropping it could leave another to be approved alone.
  if named.is_empty() { return [:unlisted(clues.plant_code)] }
  named.map(plant => Origin.plant(plant.name))
}
