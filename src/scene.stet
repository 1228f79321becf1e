// The architect's cross-section, in millimetres. Only this module and its parts can make a Scene,
// so every one has been checked.
part scene/proposal, scene/reading, scene/refusals

import json
import vectors { Vec2 }
import ./angles { Swivel, Turn }
import ./glass
import ./outlines { Outline }
import ./plane { Point, Segment }
import ./scene_file { Cost, MirrorEntry, SceneFile, corners_of, point_of }
import ./sun { SunPath }
import ./sweeps { Face, Normal, Sweep }

pub data Building { name: Text, outline: Outline }

// A flat mirror that turns about its middle. `radius` is half its width, in millimetres.
pub data Mirror {
  name: Text,
  pivot: Point,
  radius: F64,
  swivel: Swivel,
  sweep: Sweep,
  reflectivity: F64,
}

// Returns the unit vector that points straight out of the mirror's front.
pub fn Mirror.normal(self, turn: Turn) -> Vec2<F64> { angles.direction(@swivel.rest + turn) }

pub fn Mirror.face(self, turn: Turn) -> Face {
  Face { pivot: @pivot, width: @sweep.width, normal: Normal.of_angle(@swivel.rest + turn) }
}

// Without this many millimetres to spare, float error could refuse a mirror that just fits.
const fit_allowance = 0.001

fn Mirror.reach(self) -> F64 { @radius - fit_allowance }

pub fn are_too_close(earlier: Mirror, later: Mirror) -> Bool {
  (earlier.pivot.vector() - later.pivot.vector()).length() < later.reach() + earlier.radius
}

// The optics rely on what scene/refusals checks: every mirror is outdoors, and can turn full circle
// without passing through a wall, the window or another mirror's circle.
pub type Scene {
  pub readonly title: Text,
  pub readonly buildings: List<Building>,
  pub readonly room: Outline,
  pub readonly window: Segment,       // The room is on its left.
  pub readonly walls: List<Segment>,  // These include the room's.
  pub readonly mirrors: List<Mirror>,
  pub readonly sun: SunPath,
}
  // The window is the only gap in the walls.
  claim outlines.is_walled(@room, @window, @walls)
  claim every building in @buildings { outlines.is_walled(building.outline, @window, @walls) }

// Returns the unit vector that points squarely in through the window.
pub fn Scene.inward(self) -> Vec2<F64> { @window.leftward() }
