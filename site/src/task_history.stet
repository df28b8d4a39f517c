// What has happened to a task, in words.
import icons { Icon }
import widgets/relative_time { RelativeTime }
import ../../share/hours { in_hours, with_sign }
import ../../src/event { Happening }
import ../../src/history { Line }

pub fn in_words(what: Happening, whose_time: Str) -> Text {
  match what {
    :planned(hours) => "planned {in_hours(hours)}"
    :replanned(hours) => "changed the plan to {in_hours(hours)}"
    :took_back(hours) => "took back {in_hours(hours)} of logged time"
    :corrected(correction) => "took {in_hours(correction.hours)} off {whose_time}'s time"
    :asked(request) => "asked for {in_hours(request.hours)}"
    :withdrew => "withdrew the request"
    :granted(hours) => "granted {in_hours(hours)}"
    :declined => "declined the request"
    :finished => "finished it"
    :dropped => "dropped it"
    :reopened => "reopened it"
  }
}

pub view LatestAnswer(line: Line, is_dropped: Bool) {
  <div class="alert answer" role="status">
    <Icon name={icons.message_square}/>
    <div>
      <p>"{line.person} {in_words(line.what, line.whose_time)}"</p>
      if not line.reason.is_blank() { <q class="written">{line.reason}</q> }
      <small class="muted">
        <RelativeTime at={line.at} is_past={true}/>
        if line.what is :dropped and not is_dropped { " · It has been reopened since." }
      </small>
    </div>
  </div>
}

pub view TaskHistory(lines: List<Line>) {
  <section>
    <h3>"History"</h3>
    <ul class="list history">
      for line in lines {
        <li>
          <div>
            <p>"{line.person} {in_words(line.what, line.whose_time)}"</p>
            if line.what is :asked(request) { <q class="written muted">{request.left_to_do}</q> }
            if not line.reason.is_blank() { <q class="written muted">{line.reason}</q> }
            <small><RelativeTime at={line.at} is_past={true}/></small>
          </div>
          if line.reserve_change != 0.0 {
            <span class="badge" class.success={line.reserve_change > 0.0}>
              "Reserve {with_sign(line.reserve_change)}"
            </span>
          }
        </li>
      }
    </ul>
  </section>
}
