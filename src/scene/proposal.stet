// A scene's mounts, before it's been decided which of them get a mirror.
part of scene

// A place where a mirror could go.
pub data Mount { mirror: Mirror, cost: Cost, is_required: Bool }

// A scene whose mirrors are still to be chosen. Its mounts may be too close to build together.
pub type Proposal {
  pub readonly bare: Scene,  // This has no mirrors.
  pub readonly mounts: List<Mount>,
}
  // The required mounts can all be built.
  claim every later in 0..@mounts.size {
    every earlier in 0..later { not must_clash(@mounts[earlier], @mounts[later]) }
  }

spec fn must_clash(earlier: Mount, later: Mount) -> Bool {
  earlier.is_required and later.is_required and are_too_close(earlier.mirror, later.mirror)
}

pub fn Proposal.positions(self) -> List<Size> {
  claim result.size == @mounts.size and every at, index in result { index == at }

  List.filled_by(@mounts.size, index => index)
}

// Returns the scene that has a mirror on just these mounts.
pub fn Proposal.build(self, chosen: [Size]) -> Scene {
  require every later in 0..chosen.size {
    every earlier in 0..later {
      not are_too_close(@mounts[chosen[earlier]].mirror, @mounts[chosen[later]].mirror)
    }
  }

  Scene { ..@bare, mirrors: chosen.map(index => @mounts[index].mirror) }
}
