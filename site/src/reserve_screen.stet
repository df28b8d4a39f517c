// What has become of a project's reserve.
import ../../share/hours { in_hours, with_sign }
import ../../src/projects
import ../../src/reserve
import ./effects_chart { EffectsChart }
import ./moves_chart { MovesChart }
import ./project_layout { ProjectLayout }

view ReserveScreen(project_id: Text) at "/projects/{project_id}/reserve" in ProjectLayout {
  live overview = await Server.projects.one(project_id)
  live report = await Server.reserve.report(project_id)

  <div class="stack">
    <section class="card stack">
      <h2>"What drained it, and what refilled it"</h2>
      <dl class="stats">
        <div><dt>"At the start"</dt><dd>{in_hours(@overview.budget.total)}</dd></div>
        <div><dt>"Planned"</dt><dd>{with_sign(-@report.planned)}</dd></div>
        <div><dt>"Granted"</dt><dd>{with_sign(-@report.effects.sum(it => it.drained))}</dd></div>
        <div><dt>"Returned"</dt><dd>{with_sign(@report.effects.sum(it => it.refilled))}</dd></div>
        <div><dt>"Reserve now"</dt><dd>{in_hours(@overview.budget.reserve)}</dd></div>
      </dl>
      if @report.effects.is_empty() {
        <p class="empty">"No task has been granted hours, or has returned any."</p>
      } else {
        <EffectsChart project_id={project_id} effects={@report.effects}/>
      }
    </section>
    if not @report.moves.is_empty() {
      <section class="card stack">
        <h2>"The reserve, step by step"</h2>
        <MovesChart moves={@report.moves}/>
      </section>
    }
  </div>
}
