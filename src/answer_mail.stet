// Emails the lead's answer to whoever asked. The answer's own change queues the email, so both are
// saved or neither is, and a job sends it afterwards.
import error
import settings { Given }
import smtp
import server/backend { Tx }
import server/jobs
import server/mail
import ../share/request { Request }
import ./access { Teammate }
import ./account
import ./event { Event }
import ./mail_settings { Mailer, MailSupport }
import ./notice { Answer, HeldOutcome, Notice }
import ./state { database, State }
import ./task { Task }
import ./told

data Outbox {}

Outbox is jobs.Queue {
  name = "answers"
  Value = Notice
}

// `line` is the answer as the history has it, `task` is as that left it, and `waiting` is any
// request that it ended.
pub fn queue(db: State, edit tx: Tx, lead: Teammate, waiting: Request?, line: Event, task: Task) {
  proved require told.is_in_the_history(line, db, lead.project_id())
  proved require told.is_saved(task, db, lead.key(line.task_id))
  claim if succeeds {
    post.calls.size == if told.is_owed(waiting, line) { 1 } else { 0 }
  }

  claim before post(_, notice) {
    notice.project_id == lead.project_id()
      and told.is_for_whoever_asked(notice, waiting)
      and told.agrees_with(notice, line, db)
      and told.has_what_the_answer_left(notice, db)
  }

  request = waiting else return
  if request.asker_id == line.person_id { return }

  answer: Answer = match line.what {
    :granted(hours) => :granted(hours)
    :declined => :declined
    :dropped => :dropped
    else => return
  }

  post(edit tx, Notice {
    asker_id: request.asker_id,
    project_id: lead.project_id(),
    project_title: lead.project(db).details.title,
    task_id: line.task_id,
    task_title: task.details.title,
    lead_name: account.name_of(db, line.person_id),
    asked_for: request.hours,
    answer,
    reason: line.reason,
    held: line.settled.map(it => HeldOutcome { paid: it.paid, unfunded: it.unfunded }),
    left: task.allotted(),
  })
}

// On a site with no mail these would pile up, and all go out on the day that it was set up.
fn post(edit tx: Tx, notice: Notice) {
  if Given<MailSupport>.get().can_send { Outbox {}.add(edit tx, notice.asker_id, notice) }
}

// Sends the emails until the server stops. `account_mail.send_links` logs what's wrong with the
// settings.
pub fn send_queued() {
  (mailer, site_url) = mail_settings.read() catch _ { return }
  options = jobs.Options { give_up: :not_ever }
  Outbox {}.run_calls(database, :one_peer, job => send(mailer, site_url, job), options: options)
}

// If this fails, it's called again later.
fn send(mailer: Mailer, site_url: Href, job: jobs.Job<Notice>) {
  claim before mail.try_send_smtp_if(_, _, message) {
    message.to.size == 1
      and message.cc.is_empty()
      and message.bcc.is_empty()
      and any access.mailing_address(_, _, project_id, person_id) returned some(address) {
        project_id == job.value.project_id
          and person_id == job.value.asker_id
          and identical(smtp.Address.parse_international(address), some(message.to[0].address))
      }
  }

  notice = job.value
  recipient = recipient_of(notice) else return
  address = smtp.Address.parse_international(recipient)
    else fail jobs.give_up(error.other("mail can't be sent to the asker's address"))
  message = smtp.Mail {
    sender: smtp.Mailbox { name: "", address: mailer.sender },
    to: [smtp.Mailbox { name: "", address }],
    subject: notice.subject(),
    text: notice.body(site_url),
  }

  // They may be removed while a slow relay is taking the mail.
  jobs.require_sent(
    mail.try_send_smtp_if(
      mailer.relay,
      job.idempotency_key,
      message,
      () => recipient_of(notice) == recipient,
    )
  )
}

fn recipient_of(notice: Notice) -> Text? {
  access.mailing_address(database.state(), database.members(), notice.project_id, notice.asker_id)
}
