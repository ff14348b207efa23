// What holds whichever keys are pressed.
import random
import system { FakeDisk }
import extra/term_ui as ui
import /src/genome { Trait }
import ./player { Player, escape, is_on_disk, up }
import ./reading { specimens }

with Fs, Disk, FileInfo, FileControl = FakeDisk.new()

test "any keys leave two specimens that differ on the screen" (seed: u64, choices: [u8; 20]) {
  set_time_limit(120s)
  var player = Player.new(seed)
  _ = player.press("")
  for choice in choices {
    events = player.session.active_events()
    was_typing = player.state.mode is :typing(_)
    player.session.send_event(events[choice % events.size])

    // Enter isn't among those events, and without it t would take all the keys that are left.
    screen = player.press(if was_typing { "\r" } else { "" })
    if player.session.has_quit() { return }
    if player.state.mode is not :browsing(_) | :confirming_quit(_) {
      (a, b) = specimens(screen)
      expect a != b
    }
  }
}

test "in a long session, no key changes or loses what isn't its own" {
  set_time_limit(120s)
  keys = "a b b b w h h s q 1 2 3 4 5 6 7 8 9".words().list() + [" ", "\r", "\r", up, escape]
  seed = u64(each(0..12))
  var player = Player.new(seed), rng = random.new(seed)
  for _ in 0..150 {
    key = keys[rng.below(keys.size)]
    (before, files) = (copy player.state, copy Fs.files)
    _ = player.press(key)
    (was, now) = (before.breeder, player.state.breeder)

    for i, which in Trait.all {
      if key != "{i + 1}" { expect now.locks.has(which) == was.locks.has(which) }
      if was.locks.has(which) {
        expect now.favorite.genome.get(which) == was.favorite.genome.get(which)
      }
    }

    var earlier = copy was.history
    if now.history.size == earlier.size { earlier[earlier.size - 1].taste = now.taste }
    expect now.history.first_items(earlier.size) == earlier
    if key is not "b" | "\r" { expect now.favorite == was.favorite }
    if key is not "a" | "b" | "w" | "\r" { expect now.taste == was.taste }
    if key != "s" { expect Fs.files == files }
    if before.mode is :confirming_quit(_) { expect now.challenger == was.challenger }
    if player.session.has_quit() {
      is_quitting_anyway = before.mode is :confirming_quit(_) and key == "q"
      expect is_quitting_anyway or now.favorite.genome == genome.plain or is_on_disk(now.favorite)
      player.session = ui.Session.new((80, 24))  // Carry on, to try more keys.
    }
  }
}
