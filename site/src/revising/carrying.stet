// Carries the checker's ticks and requests over from the earlier proofs to their revise.
import ./verdicts { Comparison, Flaw, Verdict, account_for, accounts_by }
import ../rules/book { Book }
import ../rules/findings { Standards }
import ../rules/ledger { Edition, Ledger, Novelty, Request, Stance }

pub table Fate | label: Str {
  done         | "Done"
  not_found    | "Not found"
  carried      | "Carried over"
}

// What became of a request.
pub data Outcome { request: Request, fate: Fate }

// `before` and `now` have every fault that any standards could find in the paragraph.
pub data Change { comparison: Comparison, verdict: Verdict?, before: List<Flaw>, now: List<Flaw> }

const strictest = Standards { loose_above: 120, stack_lines: 2, river_lines: 3 }

pub fn changes_between(
  earlier: Book,
  revised: Book,
  comparisons: [Comparison],
  standards: Standards,
) -> List<Change> {
  (before, now) = (accounts_by(earlier, standards), accounts_by(revised, standards))
  (all_before, all_now) = (accounts_by(earlier, strictest), accounts_by(revised, strictest))
  comparisons.map(comparison => Change {
    comparison,
    verdict: comparison.verdict(before, now),
    before: account_for(all_before, comparison.pair.earlier).flaws,
    now: account_for(all_now, comparison.pair.revised).flaws,
  })
}

// Returns what became of each request, under its paragraph's number in the earlier proofs.
pub fn carry_over(
  edit ledger: Ledger,
  earlier: Edition,
  revised: Edition,
  changes: [Change],
  standards: Standards,
) -> Map<Int, Outcome> {
  ledger.set_apart(earlier, true)
  ledger.set_apart(revised, false)

  var outcomes = Map<Int, Outcome>()
  for change in changes {
    from = change.comparison.pair.earlier else continue
    stance = ledger.decision_on(earlier, from)?.stance else continue
    if stance is :asked(request) { outcomes[from] = Outcome { request, fate: change.fate() } }

    to = change.comparison.pair.revised else continue
    (own, carried) = (ledger.own_decision_on(revised, to), change.carry(stance, standards))
    is_hers = own is some(decision) and not decision.is_carried

    // If the very same proofs have come back, all that changes is that she has asked before.
    if is_hers and earlier.id != revised.id { continue }
    if carried != :clear or own is not none {
      ledger.decide(revised, to, carried, is_carried: not is_hers)
    }
  }

  outcomes
}

fn Change.fate(self) -> Fate {
  if @comparison.pair.revised is none { return :not_found }
  if @verdict == :fixed { :done } else { :carried }
}

// What the revised paragraph gets of the earlier one's stance.
fn Change.carry(self, stance: Stance, standards: Standards) -> Stance {
  match stance {
    :asked(request) if @fate() == :carried => :asked(Request { ..request, is_repeat: true })
    :ticked(novelties) if @comparison.is_set_alike => {
      tick = Stance.ticked(novelties + @novelties())
      if tick.is_ticked(standards) { tick } else { :clear }
    }
    else => :clear
  }
}

fn Change.novelties(self) -> List<Novelty> {
  @now.filter_map(flaw => {
    before = @before.first_where(other => other.is_same_as(flaw))?.degree else 0
    if before < flaw.degree { Novelty { kind: flaw.kind, before, now: flaw.degree } } else { none }
  })
}
