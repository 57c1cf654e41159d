part of mirrors

// Orientations that no permitted reflection leads out of include all of the permitted ones.
proof fn reaches_all(reached: [Orientation], permitted: [Mirror]) {
  require reached.has(Orientation {})
  require every orientation in reached {
    every mirror: Mirror {
      if permitted.has(mirror) { reached.has(orientation.followed_by(mirror)) }
    }
  }

  claim every orientation: Orientation {
    if permits(permitted, orientation) { reached.has(orientation) }
  }
}
