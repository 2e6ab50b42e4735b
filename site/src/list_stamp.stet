// A stamp stands for the list of circumstances as it was at one time, and is small enough to keep
// with a form's unsaved work.
import fnv
import ../../src/circumstances { Circumstance }

// `last_joined` tells which circumstances are newer, and `digest` whether anything has changed.
pub data Stamp { last_joined: Int, digest: Int }

pub fn stamp_of(list: [Circumstance]) -> Stamp {
  // New words come with a new time, so they needn't be in the digest.
  lines = list.map(it => "{it.id} {joined_ms(it).hex(12)} {it.wording.theme.name} {it.is_retired}")
  Stamp { last_joined: list.map(joined_ms).max() else 0, digest: fnv.hash_32(lines.join("\n")) }
}

// When it joined the list.
pub fn joined_ms(circumstance: Circumstance) -> Int { circumstance.offered_since.ms() }
