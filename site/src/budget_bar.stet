// A project's hours, as one bar in three parts.
import ../../share/hours { Hours, in_hours }
import ../../src/budget { Budget }

pub fn percent(part: Hours, whole: Hours) -> F64 {
  if whole == 0.0 {
    0.0
  } else {
    (F64(part.units) * 10_000.0 / F64(whole.units)).round() / 100.0
  }
}

pub view BudgetBar(budget: Budget, is_large: Bool = false) {
  Budget { total, spent, allotted, reserve } = budget

  <div class="budget" class.large={is_large}>
    <dl>
      <div class="spent"><dt>"Spent"</dt><dd>{in_hours(spent)}</dd></div>
      <div class="allotted"><dt>"Allotted"</dt><dd>{in_hours(allotted)}</dd></div>
      <div class="reserve"><dt>"Reserve"</dt><dd>{in_hours(reserve)}</dd></div>
      if is_large {
        <div class="total"><dt>"Total"</dt><dd>{in_hours(total)}</dd></div>
      }
    </dl>
    <div class="parts" aria-hidden="true">
      <span class="spent" style.width="{percent(spent, total)}%"></span>
      <span class="allotted" style.width="{percent(allotted, total)}%"></span>
      <span class="reserve" style.width="{percent(reserve, total)}%"></span>
    </div>
  </div>
}
