// Emails the lead's answer to whoever asked. The answer's own change queues the email, so both are
// saved or neither is, and a job sends it afterwards.
import error
import settings { Given }
import smtp
import server/backend { Tx }
import server/jobs
import server/mail
import ./access { Teammate }
import ./account
import ./mail_settings { Mailer, MailSupport }
import ./notice { Answer, HeldOutcome, Notice }
import ./state { database, State }
import ./task { Task }

data Outbox {}

Outbox is jobs.Queue {
  name = "answers"
  Value = Notice
}

// `earlier` and `later` are the task before and after the answer.
pub fn queue(
  db: State,
  edit tx: Tx,
  lead: Teammate,
  task_id: Str,
  earlier: Task,
  later: Task,
  answer: Answer,
  reason: Str,
) {
  request = earlier.request() else return
  if request.asker_id == lead.id { return }

  // Otherwise these would pile up, and all go out on the day that mail was set up.
  if not Given<MailSupport>.get().can_send { return }

  (paid, unfunded) = (later.spent - earlier.spent, later.unfunded - earlier.unfunded)
  Outbox {}.add(edit tx, request.asker_id, Notice {
    asker_id: request.asker_id,
    project_id: lead.project_id(),
    project_title: lead.project(db).details.title,
    task_id,
    task_title: later.details.title,
    lead_name: account.name_of(db, lead.id),
    asked_for: request.hours,
    answer,
    reason,
    held: if request.held is none { none } else { HeldOutcome { paid, unfunded } },
    left: later.allotted(),
  })
}

// Sends the emails until the server stops. `account_mail.send_links` logs what's wrong with the
// settings.
pub fn send_queued() {
  (mailer, site_url) = mail_settings.read() catch _ { return }
  options = jobs.Options { give_up: :not_ever }
  Outbox {}.run_calls(database, :one_peer, job => send(mailer, site_url, job), options: options)
}

// If this fails, it's called again later.
fn send(mailer: Mailer, site_url: Href, job: jobs.Job<Notice>) {
  notice = job.value
  recipient = recipient_of(notice) else return
  address = smtp.Address.parse_international(recipient)
    else fail jobs.give_up(error.other("mail can't be sent to the asker's address"))
  message = smtp.Mail {
    sender: smtp.Mailbox { name: "", address: mailer.sender },
    to: [smtp.Mailbox { name: "", address }],
    subject: notice.subject(),
    text: notice.body(site_url),
  }

  // They may be removed while a slow relay is taking the mail.
  jobs.require_sent(
    mail.try_send_smtp_if(
      mailer.relay,
      job.idempotency_key,
      message,
      () => recipient_of(notice) == recipient,
    )
  )
}

fn recipient_of(notice: Notice) -> Text? {
  access.mailing_address(database.state(), database.members(), notice.project_id, notice.asker_id)
}
