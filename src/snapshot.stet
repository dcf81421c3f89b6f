// A text at one moment, with its lines and its odd characters.
import ./lines { Lines }
import ./oddities { Oddity }

pub type Snapshot {
  pub readonly chars: List<Char>,
  pub readonly lines: Lines,
  pub readonly oddities: List<Oddity?>,  // One for each character.
}
  claim @lines.chars == @chars and @oddities.size == @chars.size

// A snapshot is shared, since the App is copied at each key and the undo history keeps some too.
pub fn Snapshot.of(chars: [Char], holds_names: Bool) -> Frozen<Snapshot> {
  claim result.chars == chars and result.oddities == oddities.find_in(chars, holds_names)

  Frozen.of(Snapshot {
    chars: copy chars,
    lines: Lines.new(chars),
    oddities: oddities.find_in(chars, holds_names),
  })
}
