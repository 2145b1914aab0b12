// What the checker has decided about paragraphs, in all of the proofs that she has opened.
import json { Json }
import ./findings { Kind, Standards }
import ./ticks { Layout, Tick }
import ../older/forms { lacks_whites, older_decision_on }

pub const longest_note = 200

pub type Note = Text where it.char_count() <= longest_note

// One that `is_repeat` was carried over from earlier proofs.
pub data Request is Json { note: Note = "", is_repeat: Bool = false }

// A fault whose degree has gone up since its paragraph was ticked in earlier proofs. Standards that
// come between the two degrees show it only in the later ones.
pub data Novelty is Json { kind: Kind, before: Int, now: Int }

// A paragraph is let stand or asked for, and never both.
pub type Stance = clear | ticked(List<Novelty>) | asked(Request)
pub Stance is Json

// `edition` is the id of the proofs that it's for. `ink` and `layout` are its paragraph's, as in a
// tick. It `is_carried` if she didn't make it on those very proofs. Only an older saved form lacks
// `layout`.
pub data Decision {
  edition: Int,
  ink: Int,
  stance: Stance,
  is_carried: Bool = false,
  layout: Layout? = none,
}

pub Decision is Json { layout as "indents" }

// One set of proofs, with what each of its paragraphs is known by. `ticked_outside_ledger` has
// those that are ticked in an older saved form.
pub data Edition { id: Int, ticks: Map<Int, Tick>, ticked_outside_ledger: Set<Int> = Set() }

// Decisions are kept under their paragraphs' tick keys, with the latest last. `apart` has the
// editions that have been compared with another.
pub type Ledger { decisions: Map<Text, List<Decision>> = Map(), apart: List<Int> = [] }
pub Ledger is Json

pub fn Stance.is_ticked(self, standards: Standards) -> Bool {
  self is :ticked(novelties)
    and novelties.all(
      it => standards.forbids(it.kind, it.before) or not standards.forbids(it.kind, it.now)
    )
}

pub fn Ledger.new() -> Ledger { Ledger {} }

// Her latest decision holds for any proofs that have its paragraph in the same place and set the
// same way, unless they've been set apart.
pub fn Ledger.decision_on(self, edition: Edition, paragraph: Int) -> Decision? {
  // One from other proofs lapses with a changed indent or white, unless it was saved without those.
  claim if result is some(it) and it.edition != edition.id and it.layout is some(layout) {
    edition.ticks[paragraph].layout.is_like(layout)
  }

  if @apart.has(edition.id) { return @own_decision_on(edition, paragraph) }
  tick = edition.ticks[paragraph]
  candidates = @decisions.get(tick.key)?.filter(it => tick.has_ink(it.ink)) else []
  if older_decision_on(edition, paragraph, candidates) is some(older) { return older }
  candidates.last_where(it => it.edition == edition.id or it.has_layout_like(tick.layout))
}

fn Decision.has_layout_like(self, layout: Layout) -> Bool {
  not lacks_whites(self) and @layout is some(saved) and layout.is_like(saved)
}

pub fn Ledger.own_decision_on(self, edition: Edition, paragraph: Int) -> Decision? {
  (try @decisions.get(edition.ticks[paragraph].key)).last_where(it => it.edition == edition.id)
}

pub fn Ledger.decide(
  edit self,
  edition: Edition,
  paragraph: Int,
  stance: Stance,
  is_carried: Bool = false,
) {
  claim @own_decision_on(edition, paragraph) is some(it)
    and it.stance == stance
    and it.is_carried == is_carried
    and it.layout == edition.ticks[paragraph].layout

  tick = edition.ticks[paragraph]
  edit decisions = @decisions.get_or_insert(tick.key, [])
  decisions.retain(other => other.edition != edition.id)
  decisions.push(Decision {
    edition: edition.id,
    ink: tick.ink,
    stance,
    is_carried,
    layout: tick.layout,
  })
}

pub fn Ledger.is_apart(self, edition: Edition) -> Bool { @apart.has(edition.id) }

pub fn Ledger.has_any(self, is_wanted: fn(Decision) -> Bool) -> Bool {
  @decisions.any((_, decisions) => decisions.any(is_wanted))
}

// What proofs keep when they're set apart: just their own decisions, or copies of those that they
// had from other proofs too.
pub type Keeping = only_its_own | all_that_show

// Proofs and their revise have many paragraphs in the same places, and not always with the same
// faults. So from now on, these go by their own decisions alone.
pub fn Ledger.set_apart(edit self, edition: Edition, keeping: Keeping) {
  if @apart.has(edition.id) { return }
  for paragraph, _ in edition.ticks {
    decision = @decision_on(edition, paragraph) else continue
    if decision.edition == edition.id {
      @decide(edition, paragraph, decision.stance)
    } else if keeping == :all_that_show {
      is_carried = @own_decision_on(edition, paragraph) is none
      @decide(edition, paragraph, decision.stance, is_carried: is_carried)
    }
  }

  @apart.push(edition.id)
}
