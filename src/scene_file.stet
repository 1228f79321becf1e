// The format of a scene's file, which is JSON in metres and degrees.
import json { Json }
import vectors { vec2 }
import ./plane { Point }
import ./sun { SunPath }

type Metres = F64 where -10_000.0 <= it <= 10_000.0, "must be within 10,000 metres of 0"
pub type Place = [Metres; 2]
type Width = F64 where 0.01 <= it <= 10_000.0, "must be 0.01 to 10,000 metres"
type Facing = F64 where -360.0 <= it <= 360.0, "must be -360 to 360 degrees"
type Swing = F64 where 0.0 <= it <= 180.0, "must be 0 to 180 degrees"
type Share = F64 where 0.0 < it <= 1.0, "must be above 0, and at most 1"
pub type Cost = Int where 1 <= it <= 1_000_000, "must be 1 to 1,000,000"

type Name = Text
  where not it.is_blank(), "can't be blank",
    not it.chars.any(c => c.is_unsafe_to_print()), "can't have control characters"

pub data BuildingEntry is Json { name: Name, outline: List<Place> }

pub data MirrorEntry is Json {
  name: Name,
  at: Place,
  width: Width,
  faces: Facing,
  swivel: Swing,
  reflectivity: Share = 0.9,
  cost: Cost = 1,
  required: Bool = false,
}

pub data SceneFile is Json {
  title: Name = "Sunlight into the basement",
  buildings: List<BuildingEntry>,
  room: List<Place>,
  window: [Place; 2],
  mirrors: List<MirrorEntry>,
  sun: SunPath,
}

// The rest of the program works in whole millimetres.
pub fn point_of(place: Place) -> Point { Point.nearest(vec2(place[0], place[1]) * 1000.0) }

pub fn corners_of(places: [Place]) -> List<Point> { places.map(place => point_of(place)) }
