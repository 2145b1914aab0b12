// What the checker has decided about paragraphs, in all of the proofs that she has opened.
import json { Json }
import ./ticks { Tick }

pub const longest_note = 200

pub type Note = Text where it.char_count() <= longest_note

pub data Request is Json { note: Note = "" }

// A paragraph is let stand or asked for, and never both.
pub type Stance = clear | ticked | asked(Request)
pub Stance is Json

// `edition` stands for the proofs that it was made on, and `ink` is its paragraph's, as in a tick.
pub data Decision is Json { edition: Int, ink: Int, stance: Stance }

// Decisions are kept under their paragraphs' tick keys, with the latest last.
pub type Ledger { decisions: Map<Text, List<Decision>> = Map() }
pub Ledger is Json

pub fn Ledger.new() -> Ledger { Ledger {} }

// A decision holds for any proofs that have its paragraph in the same place and set the same way.
pub fn Ledger.latest(self, tick: Tick) -> Decision? {
  (try @decisions.get(tick.key)).last_where(it => tick.matches(Tick { ..tick, ink: it.ink }))
}

pub fn Ledger.decide(edit self, edition: Int, tick: Tick, stance: Stance) {
  edit decisions = @decisions.get_or_insert(tick.key, [])
  decisions.retain(other => other.edition != edition)
  decisions.push(Decision { edition, ink: tick.ink, stance })
}
