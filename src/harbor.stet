// The office's description of its terminals, which it supplies as a JSON file.
import json { Json }
import ./geo { Latitude, Longitude, Position }
import ./visit { Confirmation, Zone }

type Name = Text where not it.is_blank(), "can't be blank"
type Meters = F64 where it > 0.0, "must be more than 0"

pub data Terminal is Json {
  name: Name,
  latitude: Latitude,
  longitude: Longitude,
  radius_meters: Meters,
  margin_meters: Meters = 50.0,
}

// All of a terminal but its name. A ferry's visits start afresh when this changes.
pub data Circle { center: Position, radius_meters: Meters, margin_meters: Meters }

// A ferry's visits are kept under the terminals' names.
type Terminals = List<Terminal> where has_distinct_names(it), "must each have a different name"

pub data Harbor is Json { terminals: Terminals, confirmation: Confirmation = Confirmation {} }

fn has_distinct_names(terminals: [Terminal]) -> Bool {
  claim if result { terminals.all_distinct(terminal => terminal.name) }

  Set.of(terminals.map(terminal => terminal.name)).size == terminals.size
}

pub fn Terminal.circle(self) -> Circle {
  Circle {
    center: Position { latitude: @latitude, longitude: @longitude },
    radius_meters: @radius_meters,
    margin_meters: @margin_meters,
  }
}

pub fn Terminal.zone_of(self, position: Position) -> Zone {
  // The zones are this terminal's own radius and margin. The distance itself is only tested.
  spec center = Position { latitude: @latitude, longitude: @longitude }
  spec distance = geo.meters_between(center, position)

  claim (result is :inside) == (distance <= @radius_meters)
  claim if result is not :inside {
    (result is :margin) == (distance <= @radius_meters + @margin_meters)
  }

  claim never panics

  meters = geo.meters_between(Position { latitude: @latitude, longitude: @longitude }, position)
  if meters <= @radius_meters {
    :inside
  } else if meters <= @radius_meters + @margin_meters {
    :margin
  } else {
    :beyond
  }
}

// This is none if the harbor has no terminal of that name.
pub spec fn Harbor.zone_at(self, name: Str, position: Position) -> Zone? {
  at = @terminals.find_where(terminal => terminal.name == name) else return none
  @terminals[at].zone_of(position)
}

pub spec fn Harbor.circle_of(self, name: Str) -> Circle? {
  at = @terminals.find_where(terminal => terminal.name == name) else return none
  Terminal { latitude, longitude, radius_meters, margin_meters, .. } = @terminals[at]
  Circle { center: Position { latitude, longitude }, radius_meters, margin_meters }
}
