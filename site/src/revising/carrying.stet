// Carries the checker's ticks and requests over from the earlier proofs to their revise.
import ./verdicts { Comparison, Flaw, Verdict, account_for, accounts_by, is_among }
import ../rules/book { Book }
import ../rules/findings { Standards }
import ../rules/ledger { Edition, Ledger, Novelty, Request, Stance }

pub table Fate | label: Str {
  done         | "Done"
  not_found    | "Not found"
  carried      | "Carried over"
}

// What became of a request.
pub data Outcome { request: Request, fate: Fate }

// `before` and `now` have every fault that any standards could find in the paragraph.
pub data Change { comparison: Comparison, verdict: Verdict?, before: List<Flaw>, now: List<Flaw> }

const strictest = Standards { loose_above: 120, stack_lines: 2, river_lines: 3 }

pub fn changes_between(
  earlier: Book,
  revised: Book,
  comparisons: [Comparison],
  standards: Standards,
) -> List<Change> {
  (before, now) = (accounts_by(earlier, standards), accounts_by(revised, standards))
  (all_before, all_now) = (accounts_by(earlier, strictest), accounts_by(revised, strictest))
  comparisons.map(comparison => Change {
    comparison,
    verdict: comparison.verdict(before, now),
    before: account_for(all_before, comparison.pair.earlier).flaws,
    now: account_for(all_now, comparison.pair.revised).flaws,
  })
}

// Returns what became of each request, under its paragraph's number in the earlier proofs.
pub fn carry_over(
  edit ledger: Ledger,
  earlier: Edition,
  revised: Edition,
  changes: [Change],
  standards: Standards,
) -> Map<Int, Outcome> {
  ledger.set_apart(earlier, :all_that_show)
  ledger.set_apart(revised, :only_its_own)

  outcomes = outcomes_of(ledger, earlier, changes)
  for change in changes {
    (some(from), some(to)) =
      (change.comparison.pair.earlier, change.comparison.pair.revised) else continue
    stance = ledger.decision_on(earlier, from)?.stance else continue
    receive(edit ledger, revised, to, change.carry(stance, standards), earlier.id == revised.id)
  }

  outcomes
}

fn outcomes_of(ledger: Ledger, earlier: Edition, changes: [Change]) -> Map<Int, Outcome> {
  claim every change in changes {
    if change.comparison.pair.earlier is some(from)
        and ledger.decision_on(earlier, from)?.stance is some(:asked(request)) {
      result.get(from)?.request == request
    }
  }

  var outcomes = Map<Int, Outcome>()
  for change in changes {
    from = change.comparison.pair.earlier else continue
    if ledger.decision_on(earlier, from)?.stance is some(:asked(request)) {
      outcomes[from] = Outcome { request, fate: change.fate() }
    }
  }

  outcomes
}

// If the very same proofs have come back, her own request becomes one that was asked before.
fn receive(edit ledger: Ledger, revised: Edition, paragraph: Int, stance: Stance, is_same: Bool) {
  spec stands =
    not is_same and (old ledger).own_decision_on(revised, paragraph)?.is_carried == false
  claim if stands {
    identical(ledger, old ledger)
  } else {
    (ledger.own_decision_on(revised, paragraph)?.stance else :clear) == stance
  }

  own = ledger.own_decision_on(revised, paragraph)
  is_hers = own is some(decision) and not decision.is_carried
  if is_hers and not is_same { return }
  if stance != :clear or own is not none {
    ledger.decide(revised, paragraph, stance, is_carried: not is_hers)
  }
}

fn Change.fate(self) -> Fate {
  claim (result == :not_found) == (@comparison.pair.revised is none)
  claim (result == :done) == (@comparison.pair.revised is not none and @verdict == :fixed)

  if @comparison.pair.revised is none { return :not_found }
  if @verdict == :fixed { :done } else { :carried }
}

// What the revised paragraph gets of the earlier one's stance.
fn Change.carry(self, stance: Stance, standards: Standards) -> Stance {
  // Whatever the standards become, a carried tick covers no fault that wasn't there before.
  claim every later: Standards {
    if result.is_ticked(later) {
      stance.is_ticked(later) and @comparison.is_set_alike and has_nothing_new(self, later)
    }
  }

  claim if stance.is_ticked(standards)
      and @comparison.is_set_alike
      and has_nothing_new(self, standards) {
    result.is_ticked(standards)
  }

  claim if stance is :asked(request) and @fate() == :carried {
    result is :asked(again) and again.note == request.note and again.is_repeat
  } else {
    result is not :asked(_)
  }

  match stance {
    :asked(request) if @fate() == :carried => :asked(Request { ..request, is_repeat: true })
    :ticked(novelties) if @comparison.is_set_alike => {
      tick = Stance.ticked(novelties + @novelties())
      if tick.is_ticked(standards) { tick } else { :clear }
    }
    else => :clear
  }
}

spec fn has_nothing_new(change: Change, standards: Standards) -> Bool {
  every flaw in change.now {
    if standards.forbids(flaw.kind, flaw.degree) {
      is_among(flaw, change.before.filter(it => standards.forbids(it.kind, it.degree)))
    }
  }
}

fn Change.novelties(self) -> List<Novelty> {
  @now.filter_map(flaw => {
    before = @before.filter(it => it.is_same_as(flaw)).max_by(it => it.degree)?.degree else 0
    if before < flaw.degree { Novelty { kind: flaw.kind, before, now: flaw.degree } } else { none }
  })
}
