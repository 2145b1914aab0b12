// What the revise has done to each paragraph.
import ./pairing { Pair, have_nothing_in_common, pair_up }
import ../rules/book { Book, Line }
import ../rules/findings { Finding, Kind, Standards, degree_of, inspect, kind_of }
import ../rules/ledger { Stance }
import ../rules/ranking { rank }
import ../rules/ticks { are_set_alike }

pub table Verdict | label: Str {
  same            | "Same"
  gone            | "Gone"
  fixed           | "Fixed"
  new             | "New"
  worse           | "Worse"
  better          | "Better"
  level           | "Level"
}

// Neither of these depends on the standards. Both are false of a paragraph that has no partner.
pub data Comparison { pair: Pair, is_set_alike: Bool = false, breaks_alike: Bool = false }

// A fault, by its lines in its paragraph's text, which are counted from 0.
pub data Flaw { kind: Kind, first: Int, lines: Int, degree: Int }

pub fn Flaw.is_same_as(self, other: Flaw) -> Bool {
  @kind == other.kind and @first == other.first and @lines == other.lines
}

// What's wrong with one paragraph.
pub data Account { flaws: List<Flaw> = [], points: Int = 0 }

// A verdict by the present standards, if the paragraph has findings in either proofs.
pub data Ruling { pair: Pair, verdict: Verdict?, has_new_fault: Bool }

// What comes between two lines of a paragraph.
type Interval = nothing | page | picture

pub fn compare(earlier: Book, revised: Book) -> List<Comparison> {
  // A comparison has one verdict, so no paragraph has two.
  claim have_nothing_in_common(result.map(it => it.pair))
  claim every line in earlier.lines {
    any it in result { it.pair.earlier == line.paragraph }
  }

  claim every line in revised.lines {
    any it in result { it.pair.revised == line.paragraph }
  }

  claim every it in result {
    if it.is_set_alike { it.pair.earlier is not none and it.pair.revised is not none }
  }

  pair_up(earlier, revised).map(pair => {
    (some(one), some(other)) = (pair.earlier, pair.revised) else return Comparison { pair }
    (before, now) = (earlier.text_of(one), revised.text_of(other))
    Comparison {
      pair,
      is_set_alike: are_set_alike(now, before),
      breaks_alike: intervals_of(before) == intervals_of(now),
    }
  })
}

fn intervals_of(lines: [Line]) -> List<Interval> {
  List.filled_by(lines.size - 1, i => {
    (above, below) = (lines[i].place, lines[i + 1].place)
    if below.page != above.page { return Interval.page }
    if lines[i + 1].is_below_white or below.line != above.line + 1 { :picture } else { :nothing }
  })
}

// It has the paragraphs that have findings.
pub fn accounts_of(book: Book, findings: [Finding], standards: Standards) -> Map<Int, Account> {
  numbers = numbers_in_paragraphs(book)
  Map.of(rank(findings, standards), entry => {
    flaws = entry.findings.map(it => Flaw {
      kind: kind_of(it.fault),
      first: numbers[it.at],
      lines: it.line_count(),
      degree: degree_of(it.fault),
    })

    (entry.paragraph, Account { flaws, points: entry.points })
  })
}

pub fn accounts_by(book: Book, standards: Standards) -> Map<Int, Account> {
  accounts_of(book, inspect(book, standards), standards)
}

// How many lines of its paragraph's text come before each line of the book.
fn numbers_in_paragraphs(book: Book) -> List<Int> {
  var numbers = List<Int>(), count = 0
  for at, line in book.lines {
    if book.starts_paragraph(at) { count = 0 }
    numbers.push(count)
    if not line.is_caption { count += 1 }
  }

  numbers
}

pub fn account_for(accounts: Map<Int, Account>, paragraph: Int?) -> Account {
  accounts.get(paragraph else return Account {}) else Account {}
}

// It's none if neither proofs have a finding there.
pub fn Comparison.verdict(
  self,
  earlier: Map<Int, Account>,
  revised: Map<Int, Account>,
) -> Verdict? {
  spec had = account_for(earlier, @pair.earlier)
  spec has = account_for(revised, @pair.revised)
  claim (result is none) == (had.flaws.is_empty() and has.flaws.is_empty())
  claim if result is some(verdict) {
    fits(verdict, self, had, has) and every other: Verdict {
      if Int(other) < Int(verdict) { not fits(other, self, had, has) }
    }
  }

  // Good news is never given of a paragraph that has lost ground, or that couldn't be found.
  claim if result is some(:fixed | :better) {
    @pair.revised is not none and (has.flaws.is_empty() or has.points < had.points)
  }

  (before, now) = (account_for(earlier, @pair.earlier), account_for(revised, @pair.revised))
  if before.flaws.is_empty() and now.flaws.is_empty() { return none }
  if @is_set_alike and (@breaks_alike or (before.has_all_of(now) and now.has_all_of(before))) {
    return :same
  }

  if @pair.revised is none { return :gone }
  if now.flaws.is_empty() { return :fixed }
  if before.flaws.is_empty() { return :new }
  if now.points > before.points {
    :worse
  } else if now.points < before.points {
    :better
  } else {
    :level
  }
}

pub fn Comparison.ruling(self, earlier: Map<Int, Account>, revised: Map<Int, Account>) -> Ruling {
  (before, now) = (account_for(earlier, @pair.earlier), account_for(revised, @pair.revised))
  Ruling {
    pair: @pair,
    verdict: @verdict(earlier, revised),
    has_new_fault: not before.has_all_of(now),
  }
}

// A paragraph that's the Same can have a new fault, since a slight change can cross a limit.
pub fn Ruling.needs_a_look(self, stance: Stance, standards: Standards) -> Bool {
  stance is :asked(_) or (not stance.is_ticked(standards) and (@verdict != :same or @has_new_fault))
}

pub proof fn what_needs_a_look(
  comparison: Comparison,
  earlier: Map<Int, Account>,
  revised: Map<Int, Account>,
  stance: Stance,
  standards: Standards,
) {
  spec is_listed = comparison.ruling(earlier, revised).needs_a_look(stance, standards)
  spec had = account_for(earlier, comparison.pair.earlier)
  spec has = account_for(revised, comparison.pair.revised)
  spec has_new_fault = any flaw in has.flaws { not is_among(flaw, had.flaws) }

  // She never passes a new fault unseen, whatever the verdict.
  claim if has_new_fault and not stance.is_ticked(standards) { is_listed }

  claim if not has_new_fault or stance.is_ticked(standards) {
    is_listed
      == (stance is :asked(_)
        or (not stance.is_ticked(standards) and comparison.verdict(earlier, revised) != :same))
  }
}

// A paragraph gets the first verdict that fits.
spec fn fits(verdict: Verdict, comparison: Comparison, had: Account, has: Account) -> Bool {
  match verdict {
    :same => comparison.is_set_alike
      and (comparison.breaks_alike
        or ((every flaw in has.flaws { is_among(flaw, had.flaws) })
          and every flaw in had.flaws { is_among(flaw, has.flaws) }))
    :gone => comparison.pair.revised is none
    :fixed => has.flaws.is_empty()
    :new => had.flaws.is_empty() or comparison.pair.earlier is none
    :worse => has.points > had.points
    :better => has.points < had.points
    :level => has.points == had.points
  }
}

// One of them is of its kind, and on the same lines of the paragraph.
pub spec fn is_among(flaw: Flaw, flaws: [Flaw]) -> Bool {
  any it in flaws {
    it.kind == flaw.kind and it.first == flaw.first and it.lines == flaw.lines
  }
}

fn Account.has_all_of(self, other: Account) -> Bool {
  other.flaws.all(flaw => @flaws.any(it => it.is_same_as(flaw)))
}
