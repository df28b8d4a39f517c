// What has happened to a task, in words.
import icons { Icon }
import widgets/relative_time { RelativeTime }
import ../../share/hours { in_hours, with_sign }
import ../../src/event { Happening, Settlement }
import ../../src/history { Line }

pub fn in_words(what: Happening, whose_time: Str) -> Text {
  match what {
    :planned(hours) => "planned {in_hours(hours)}"
    :replanned(hours) => "changed the plan to {in_hours(hours)}"
    :took_back(hours) => "took back {in_hours(hours)} of logged time"
    :corrected(correction) => "took {in_hours(correction.hours)} off {whose_time}'s time"
    :asked(request) => "asked for {in_hours(request.hours)}"
    :held(_) => "ran past the ceiling"
    :withdrew => "withdrew the request"
    :granted(hours) => "granted {in_hours(hours)}"
    :declined => "declined the request"
    :finished => "finished it"
    :dropped => "dropped it"
    :reopened => "reopened it"
  }
}

// Says what the step did with time that ran past the ceiling, if anything.
fn about_overrun(line: Line) -> Text? {
  if line.is_unfunded { return "That time was unfunded." }

  whose = "{line.whose_time}'s"
  if line.settled is some(Settlement { paid, unfunded, .. }) {
    was_paid = "{in_hours(paid)} of {whose} held time was paid"
    if unfunded == 0.0 { return "{was_paid}." }
    if paid > 0.0 {
      return "{was_paid}, and {in_hours(unfunded)} was left unfunded."
    }

    return "{in_hours(unfunded)} of {whose} held time was left unfunded."
  }

  held = match line.what {
    :held(overrun) => overrun
    :asked(request) => try request.held
    else => return none
  }

  "{in_hours(held.hours)} of {whose} time was held with the request."
}

pub view LatestAnswer(line: Line, is_dropped: Bool) {
  <div class="alert answer" role="status">
    <Icon name={icons.message_square}/>
    <div>
      <p>"{line.person} {in_words(line.what, line.whose_time)}"</p>
      if not line.reason.is_blank() { <q class="written">{line.reason}</q> }
      if about_overrun(line) is some(words) { <p>{words}</p> }
      <small class="muted">
        <RelativeTime at={line.at} is_past={true}/>
        if line.what is :dropped and not is_dropped { " · It has been reopened since." }
      </small>
    </div>
  </div>
}

pub view TaskHistory(lines: List<Line>) {
  <section>
    <h3>"History"</h3>
    <ul class="list history">
      for line in lines {
        <li>
          <div>
            <p>"{line.person} {in_words(line.what, line.whose_time)}"</p>
            if line.what is :asked(request) { <q class="written muted">{request.left_to_do}</q> }
            if not line.reason.is_blank() { <q class="written muted">{line.reason}</q> }
            if about_overrun(line) is some(words) { <p class="muted">{words}</p> }
            <small><RelativeTime at={line.at} is_past={true}/></small>
          </div>
          if line.reserve_change != 0.0 {
            <span class="badge" class.success={line.reserve_change > 0.0}>
              "Reserve {with_sign(line.reserve_change)}"
            </span>
          }
        </li>
      }
    </ul>
  </section>
}
