// Upright boxes around the parts of a scene, in millimetres.
import vectors { Vec2, vec2 }
import ./outlines { Outline }
import ./scene { Scene }

// The lower left and upper right corners.
pub data Bounds { low: Vec2<F64>, high: Vec2<F64> }

fn Bounds.at(place: Vec2<F64>) -> Bounds { Bounds { low: place, high: place } }

pub fn Bounds.size(self) -> Vec2<F64> { @high - @low }
pub fn Bounds.middle(self) -> Vec2<F64> { (@low + @high) / 2.0 }

pub fn Bounds.grown(self, margin: F64) -> Bounds {
  Bounds { low: @low - vec2(margin, margin), high: @high + vec2(margin, margin) }
}

pub fn Bounds.union(self, other: Bounds) -> Bounds {
  Bounds { low: @low.min(other.low), high: @high.max(other.high) }
}

pub fn Bounds.overlap(self, other: Bounds) -> Bounds {
  Bounds { low: @low.max(other.low), high: @high.min(other.high) }
}

pub fn of_corners(corners: Outline) -> Bounds {
  var box = Bounds.at(corners[0].vector())
  for corner in corners { box = box.union(Bounds.at(corner.vector())) }
  box
}

// This holds each mirror however it's turned.
pub fn of_room_and_mirrors(scene: Scene) -> Bounds {
  var box = of_corners(scene.room)
  for mirror in scene.mirrors {
    box = box.union(Bounds.at(mirror.pivot.vector()).grown(mirror.radius))
  }

  box
}

pub fn of_scene(scene: Scene) -> Bounds {
  var box = of_room_and_mirrors(scene)
  for building in scene.buildings { box = box.union(of_corners(building.outline)) }
  box
}

// A distance that leads from anywhere in the scene to well outside it, and out of its picture.
pub fn far(scene: Scene) -> F64 { 3.0 * of_scene(scene).size().length() }
