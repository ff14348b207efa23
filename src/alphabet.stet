// A whole alphabet that's fit to offer. `Alphabet.grow` draws one and checks it. The only other way
// to make one is `with_kept`, which changes what's kept and leaves every pixel as it was.
import ./anatomy { has_contrast, pixels_apart, silhouette }
import ./genome { Genome }
import ./glyph { Glyph, baseline_row, cell_height }
import ./kept { Kept }
import ./skeleton { characters, is_listed_once }
import ./typeface

// How many pixels have to tell any two characters apart.
const min_contrast = 3

// `glyphs` is in the order of `characters`.
pub type Alphabet {
  pub readonly genome: Genome,
  pub readonly kept: Kept,
  pub readonly glyphs: List<Glyph>,
}
  claim @glyphs.size == characters.size
  // A kept character has its kept pixels, and the traits decide the rest.
  claim @genome.is_on_scale()
  claim every i in 0..@glyphs.size {
    if @kept.glyphs[i] is some(own) {
      @glyphs[i] == own
    } else {
      typeface.draw(@genome, characters[i]) == @glyphs[i]
    }
  }
  // No two characters are drawn identically.
  claim every i in 0..@glyphs.size {
    every j in 0..i { @glyphs[i] != @glyphs[j] }
  }
  // Any two are at least three pixels apart, however far one is moved sideways.
  claim every i in 0..@glyphs.size {
    every j in 0..i { are_apart(@glyphs[j], @glyphs[i]) }
  }
  // Every character has ink on the baseline, and only those with tails go below it.
  claim every i in 0..@glyphs.size { @glyphs[i].rows[baseline_row].has(true) }
  claim every i in 0..@glyphs.size {
    (characters[i] is 'g' | 'j' | 'p' | 'q' | 'y')
      or every row in baseline_row + 1..cell_height { not @glyphs[i].rows[row].has(true) }
  }
  claim every i in 0..@glyphs.size {
    if characters[i] is 'g' | 'j' | 'p' | 'q' | 'y' {
      any row in baseline_row + 1..cell_height { @glyphs[i].rows[row].has(true) }
    }
  }
  // A letter that stands on legs has a gap between them, unless it's kept.
  claim every i in 0..@glyphs.size {
    if characters[i] is 'h' | 'k' | 'm' | 'n' | 'x' and @kept.glyphs[i] is none {
      anatomy.has_gap_between_legs(@glyphs[i])
    }
  }

spec fn are_apart(a: Glyph, b: Glyph) -> Bool {
  claim if result { a != b } by {
    prove if a == b { pixels_apart(a, b, 0) == 0 }
  }

  every shift in -9..=9 { pixels_apart(a, b, shift) >= 3 }
}

// Why a genome can't be offered.
pub type Flaw = cramped(Char) | off_baseline(Char) | too_alike(Char, Char)

pub fn Flaw.message(self) -> Text {
  match self {
    :cramped(char) => "these traits leave no room to draw {char}"
    :off_baseline(char) if has_tail(char) => "{char} needs ink on the baseline, and below it"
    :off_baseline(char) => "{char} needs ink on the baseline, and none below it"
    :too_alike(a, b) => "{a} and {b} need to be at least three pixels apart"
  }
}

// Whether a character that's at fault is kept.
pub fn Flaw.involves(self, kept: Kept) -> Bool {
  match self {
    :cramped(char) | :off_baseline(char) => kept.has(char)
    :too_alike(a, b) => kept.has(a) or kept.has(b)
  }
}

pub fn Alphabet.grow(genome: Genome, kept: Kept = Kept.new()) -> Alphabet {
  proved require genome.is_on_scale()
  claim if succeeds { result.genome == genome and result.kept == kept }

  // It refuses nothing that keeps the rules above. So a claim about every Alphabet is about exactly
  // those that can be grown.
  claim every font: Alphabet {
    if font.genome == genome and font.kept == kept { succeeds and result == font }
  }

  // A flaw in what the traits draw stays until a character that's at fault is kept.
  claim every font: Alphabet {
    if fails Flaw(flaw) and font.genome == genome {
      flaw.involves(kept) or flaw.involves(font.kept)
    }
  }

  prove every i in 0..characters.size { kept.has(characters[i]) == (kept.glyphs[i] is not none) }
  glyphs = draw_all(genome, kept)
  inspect(glyphs)
  Alphabet { genome, kept, glyphs }
}

// Draws the characters that aren't kept, and puts the kept ones in their places.
pub fn draw_all(genome: Genome, kept: Kept) -> List<Glyph> {
  claim if succeeds {
    result.size == characters.size and every i in 0..characters.size {
      (kept.glyphs[i] else typeface.draw(genome, characters[i])) == result[i]
    }
  }

  claim if fails Flaw(flaw) {
    any i in 0..characters.size {
      flaw == :cramped(characters[i])
        and kept.glyphs[i] is none
        and typeface.draw(genome, characters[i]) is none
    }
  }

  var glyphs = List<Glyph>()
  for done, char in characters {
    glyphs.push(kept.glyphs[done] else typeface.draw(genome, char) else fail Flaw.cramped(char))
  }

  glyphs
}

// Keeps one more character, at the pixels that it has now.
pub fn Alphabet.keeping(self, index: Size) -> Alphabet {
  require index < characters.size
  claim result.matches(self) and result.kept == @kept.changed(index, @glyphs[index])

  @with_kept(@kept.changed(index, @glyphs[index]))
}

// The same alphabet with other characters kept, which have to include any that its traits don't
// draw.
pub fn Alphabet.with_kept(self, kept: Kept) -> Alphabet {
  proved require kept.agrees_with(@glyphs)
  proved require every i in 0..characters.size {
    kept.glyphs[i] is not none or typeface.draw(@genome, characters[i]) == @glyphs[i]
  }

  claim result.matches(self) and result.kept == kept

  Alphabet { genome: @genome, kept, glyphs: @glyphs }
}

// Returns none for a character that isn't in the alphabet, such as a space.
pub fn Alphabet.glyph(self, char: Char) -> Glyph? {
  claim every i in 0..characters.size {
    if characters[i] == char { result == @glyphs[i] }
  } by {
    is_listed_once(i)
  }

  @glyphs[try characters.find(char)]
}

// Whether both its settings and its pixels match. Which characters are kept doesn't count.
pub fn Alphabet.matches(self, other: Alphabet) -> Bool {
  @genome == other.genome and @glyphs == other.glyphs
}

spec fn is_at_fault(flaw: Flaw, glyphs: [Glyph]) -> Bool {
  glyphs.size == characters.size and any i in 0..characters.size {
    (flaw == :off_baseline(characters[i]) and not is_on_baseline(characters[i], glyphs[i]))
      or any j in 0..i {
        flaw == :too_alike(characters[j], characters[i]) and not are_apart(glyphs[j], glyphs[i])
      }
  }
}

fn inspect(glyphs: [Glyph]) {
  require glyphs.size == characters.size
  claim succeeds == every i in 0..glyphs.size {
    is_on_baseline(characters[i], glyphs[i]) and every j in 0..i { are_apart(glyphs[j], glyphs[i]) }
  }

  // The characters that it names really are at fault.
  claim if fails Flaw(flaw) { is_at_fault(flaw, glyphs) }

  silhouettes = glyphs.map(drawn => silhouette(drawn))
  for i, drawn in glyphs {
    char = characters[i]
    if not is_on_baseline(char, drawn) { fail Flaw.off_baseline(char) }
    for j in 0..i {
      if not has_contrast(silhouettes[j], silhouettes[i], min_contrast) {
        fail Flaw.too_alike(characters[j], char)
      }
    }
  }
}

// Whether two kept characters are too alike, which no traits can mend.
pub fn has_clash(kept: Kept) -> Bool {
  claim every font: Alphabet {
    if font.kept == kept { not result }
  }

  for i in 0..characters.size {
    later = silhouette(kept.glyphs[i] else continue)
    for j in 0..i {
      earlier = silhouette(kept.glyphs[j] else continue)
      if not has_contrast(earlier, later, min_contrast) { return true }
    }
  }

  false
}

fn has_tail(char: Char) -> Bool { char is 'g' | 'j' | 'p' | 'q' | 'y' }

fn is_on_baseline(char: Char, drawn: Glyph) -> Bool {
  descends = drawn.rows[baseline_row + 1..].any(row => row.has(true))
  drawn.rows[baseline_row].has(true) and descends == has_tail(char)
}
