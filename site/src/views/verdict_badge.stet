// A verdict, in a color that says whether it's good news.
import ../revising/verdicts { Verdict }

pub view VerdictBadge(verdict: Verdict) {
  <span
    class="badge"
    class.success={verdict is :fixed | :better}
    class.danger={verdict is :new | :worse}
    class.hue-1={verdict is :level | :gone}
  >
    {verdict.label}
  </span>
}
