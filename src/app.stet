// The state of the interface. The rules of breeding are in breeder.stet.
import ./alphabet { Alphabet, Flaw }
import ./bookmark { Bookmark }
import ./breeder { Breeder, Generation, NothingToVary }
import ./genome { Trait }
import ./grids
import ./pages { Place }
import ./skeleton { characters }
import ./taste { Choice }

// Where she is in the history.
pub data Browsing {
  selected: Size,
  // Where A's and B's page began. Its number wouldn't do, since a preview's pages hold more text.
  place: Place,
  // How far she has paged the preview on from there.
  pages_turned: Size = 0,
}

// What she's doing, which is one thing at a time. k and t only ask their questions over A and B.
pub type Mode =
  | choosing
  | browsing(Browsing)
  | asking_character
  | typing(draft: Text)
  // q also asks over the history, which stays open behind its question.
  | confirming_quit(behind: Browsing?)

// Returns none if it's A and B that are on the screen, and not the history.
pub fn Mode.in_history(self) -> Browsing? {
  match self {
    :browsing(at) => at
    :confirming_quit(behind) => behind
    :choosing | :asking_character | :typing(_) => none
  }
}

pub type App {
  pub readonly breeder: Breeder,
  pub mode: Mode = :choosing,
  // Her own sample text, if it has replaced the built-in one.
  pub readonly text: Text? = none,
  pub readonly bookmark: Bookmark = Bookmark.new(),
  // The starting alphabet, which isn't work to lose, and then each one that she has saved.
  pub readonly saved: List<Frozen<Alphabet>>,
  // Whether she has picked an unsaved B, or made a new mixture, since her last save.
  pub readonly has_unsaved_picks: Bool = false,
  // A message about the last key, which stays until the next one.
  pub notice: Text = "",
}
  // However A becomes an alphabet that she has never had, it counts as a pick. Apart from picking B
  // nothing else does, and only a save makes it forget one.
  claim every method except [pick, save] {
    @has_unsaved_picks
      == (old @has_unsaved_picks or is_new(@breeder.favorite, (old @breeder).history, @saved))
  }
  claim every method except [save] { @saved == old @saved }

// No generation has both its settings and its pixels, and nor has any save.
spec fn is_new(font: Alphabet, history: [Generation], saved: [Frozen<Alphabet>]) -> Bool {
  (every other in history {
    other.font.genome != font.genome or other.font.glyphs != font.glyphs
  }) and every other in saved { other.genome != font.genome or other.glyphs != font.glyphs }
}

pub fn App.new(seed: u64) -> App { App.of(Breeder.new(seed)) }

// The breeder's favorite is the starting alphabet.
pub fn App.of(take breeder: Breeder) -> App {
  claim result.saved == [Frozen.of(result.breeder.favorite)] and not result.has_unsaved_picks

  App { saved: [Frozen.of(breeder.favorite)], breeder }
}

pub fn App.pick(edit self, choice: Choice) {
  spec picked = (old @breeder).challenger
  claim @has_unsaved_picks
    == (old @has_unsaved_picks or (choice is :challenger and not @is_saved(picked)))

  @breeder.pick(choice)
  @bookmark.leave_extra_page()
  if choice is :challenger and @has_unsaved_favorite() { @has_unsaved_picks = true }
}

pub fn App.go_wild(edit self) { @breeder.go_wild() }

pub fn App.toggle_lock(edit self, which: Trait) {
  claim every other: Trait {
    other == which or @breeder.locks.has(other) == (old @breeder).locks.has(other)
  }

  claim @breeder.locks.has(which) != (old @breeder).locks.has(which) or Breeder.lock failed _

  if @breeder.locks.has(which) {
    @breeder.unlock(which)
    @notice = "Unlocked {which.name}."
    return
  }

  @breeder.lock(which) catch NothingToVary(_) {
    @notice = "Locking {which.name} would leave nothing to vary. Unlock another trait first."
    return
  }

  @notice = "Locked {which.name}: {@breeder.favorite.genome.label(which)}."
}

pub fn App.toggle_kept(edit self, index: Size) {
  require index < characters.size
  spec was = (old @breeder).favorite
  spec toggled = if was.kept.glyphs[index] is none { some(was.glyphs[index]) } else { none }
  claim if Breeder.keep failed _ or Breeder.release failed _ {
    @breeder.favorite == was
  } else {
    @breeder.favorite.kept == was.kept.changed(index, toggled)
  }

  char = characters[index]
  if @breeder.favorite.kept.glyphs[index] is none {
    @breeder.keep(index) catch NothingToVary(_) {
      @notice = "Keeping {char} would leave nothing to vary."
      return
    }

    @notice = "Kept {char}."
    return
  }

  mix(edit self, (edit breeder) => breeder.release(index)) catch e {
    @notice = match e {
      Flaw(flaw) => "Not released: {flaw.message()}."
      NothingToVary(_) => "Releasing {char} would leave nothing to vary."
    }

    return
  }

  @notice = "Released {char}."
}

// A blank text brings back the built-in sample.
pub fn App.set_text(edit self, take text: Text) {
  claim identical(@breeder, old @breeder)

  @text = if text.is_blank() { none } else { text }
  @mode = :choosing
  @bookmark = Bookmark.new()
}

pub fn App.turn_page(edit self, has_extra_page: Bool) { @bookmark.turn(has_extra_page) }

// Starts at the favorite's parent, if it has one.
pub fn App.open_history(edit self, place: Place) {
  @mode = :browsing(Browsing { selected: max(@breeder.history.size - 2, 0), place })
}

pub fn App.revived(edit self, index: Size) -> Alphabet? { @breeder.revived(index) }

pub fn App.go_back(edit self, index: Size, revived: Alphabet) {
  proved require @breeder.is_revival(index, revived)
  claim @breeder.favorite == revived
  claim @breeder.taste == (old @breeder).history[index].taste

  mix(edit self, (edit breeder) => breeder.go_back(index, revived))
  @mode = :choosing
  @bookmark.leave_extra_page()
  @notice = "Went back to generation {index + 1}."
}

// Makes a change that may mix A from several alphabets. If A is then unsaved, and matches none of
// the generations that there were before, it's newly mixed, and counts as a pick. This isn't a
// method, since App's claims don't hold for every change that could be passed in.
fn mix<E>(edit app: App, change: fn(edit Breeder) fails E) {
  generations = app.breeder.history.size
  change(edit app.breeder)

  earlier = app.breeder.history[..generations]
  is_newly_mixed = app.has_unsaved_favorite()
    and not earlier.any(generation => generation.font.matches(app.breeder.favorite))
  if is_newly_mixed { app.has_unsaved_picks = true }
}

pub fn App.save(edit self) {
  // It's A that's saved, and it only counts as saved once the file has been written.
  claim before grids.save(font) { font == (old @breeder).favorite }
  claim every font in @saved {
    (old @saved).has(font) or (font.value == @breeder.favorite and grids.save returned _)
  }

  claim grids.save failed _ or (grids.save returned _ and @is_saved(@breeder.favorite))

  // A save that succeeds leaves nothing to ask about, and one that fails isn't a save.
  claim if grids.save returned _ {
    not @has_unsaved_work()
  } else {
    @has_unsaved_picks == old @has_unsaved_picks
  }

  name = grids.save(@breeder.favorite) catch e {
    @notice = "Not saved: {e}"
    return
  }

  @saved.push(Frozen.of(@breeder.favorite))
  @has_unsaved_picks = false
  @notice = "Saved A as {name}."
}

pub fn App.has_unsaved_work(self) -> Bool { @has_unsaved_favorite() or @has_unsaved_picks }

pub fn App.has_unsaved_favorite(self) -> Bool { not @is_saved(@breeder.favorite) }

pub fn App.is_saved(self, font: Alphabet) -> Bool {
  claim result
    == any other in @saved { other.genome == font.genome and other.glyphs == font.glyphs }

  @saved.any(other => other.matches(font))
}
