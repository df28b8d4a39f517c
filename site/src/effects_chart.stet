// A row for each task, with its grants on one side of a line, and what it returned on the other.
import ../../share/hours { Hours, with_sign }
import ../../src/reserve { Effect }
import ./budget_bar { percent }

pub view EffectsChart(project_id: Text, effects: List<Effect>) {
  // Both sides share one scale, so that any two bars can be compared.
  live longest = effects.map(it => max(it.drained, it.refilled)).max() else 0.0

  <div class="effects">
    <div class="key" aria-hidden="true">
      <span class="drained">"Drained by grants"</span>
      <span class="refilled">"Refilled on closing"</span>
      <span class="net">"Net"</span>
    </div>
    <ul>
      for effect in effects {
        <li>
          <a href="/projects/{project_id}/board/{effect.task_id}">{effect.title}</a>
          <div class="drained"><Bar change={-effect.drained} longest={@longest}/></div>
          <div class="refilled"><Bar change={effect.refilled} longest={@longest}/></div>
          <strong class="net">{with_sign(effect.refilled - effect.drained)}</strong>
        </li>
      }
    </ul>
  </div>
}

view Bar(change: Hours, longest: Hours) {
  if change != 0.0 {
    <span class="bar" style.width="{percent(change.abs(), longest)}%">
      <span>{with_sign(change)}</span>
    </span>
  }
}
