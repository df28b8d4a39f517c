// A waterfall of the reserve. Each bar runs from what it had before a move to what it had after.
import locale
import ../../share/hours { Hours, in_hours, with_sign }
import ../../src/event { Happening }
import ../../src/reserve { Move }
import ./budget_bar { percent }
import ./task_history { in_words }

table Cause | label: Str {
  plan      | "Planned"
  drain     | "Granted or reopened"
  refill    | "Finished, dropped or corrected"
}

table cause_of(what: Happening) -> Cause {
  :granted(_) or :reopened               => :drain
  :finished or :dropped or :corrected(_) => :refill
  else                                   => :plan
}

fn top_of(move: Move) -> Hours { max(move.level, move.level - move.change) }

pub view MovesChart(moves: List<Move>) {
  var shows_first_plans = false

  // The first plans are so large that they would flatten every later move.
  live first_surprise = moves.find_where(it => cause_of(it.what) != :plan) else 0
  live shown: List<Move> = if @shows_first_plans { moves } else { moves[@first_surprise..] }
  live highest = @shown.map(it => top_of(it)).max() else 0.0

  <div class="row">
    for cause in Cause.all key cause { <span class="legend {cause.name}">{cause.label}</span> }
    if @first_surprise > 0 {
      <label class="end">
        <input type="checkbox" role="switch" checked={edit @shows_first_plans}/>"From the start"
      </label>
    }
  </div>
  <div class="moves">
    <div class="axis" aria-hidden="true"><span>{in_hours(@highest)}</span><span>"0 h"</span></div>
    <div class="steps">
      <ol>
        for move in @shown { <Step move={move} highest={@highest}/> }
      </ol>
    </div>
  </div>
}

view Step(move: Move, highest: Hours) {
  live deed = in_words(move.what, move.whose_time)
  live summary = "{move.task_title}: {move.person} {@deed}, leaving {in_hours(move.level)}"

  <li class="{cause_of(move.what).name}" tabindex="0" aria-label={@summary} data-tip={@summary}>
    <div class="plot">
      <span class="change">{with_sign(move.change)}</span>
      <span class="bar" style.height="{percent(move.change.abs(), highest)}%"></span>
      <span
        class="below"
        style.height="{percent(top_of(move) - move.change.abs(), highest)}%"
      ></span>
    </div>
    <strong class="level">"{in_hours(move.level)} left"</strong>
    <p>{move.task_title}</p>
    <small>{locale.moment_date(move.at, :month_and_day)}</small>
  </li>
}
