# Stop and Ask

A task board for projects that have only so many hours. A lead gives each task a ceiling and keeps the rest in reserve. Workers log their time, and at or before a ceiling they say what's left and ask for more. The lead grants hours, declines or drops the task, and whoever asked is emailed the answer. Time that runs past a ceiling is held with the request, and what a grant doesn't pay for stays on record as unfunded. Finished and dropped tasks return what they didn't use, and a chart shows which tasks drained or refilled the reserve. The lead can lower or take back time that was logged wrongly.

    stet run --watch    # serves it at http://127.0.0.1:8081, and needs Node 22.15 or later
    stet prove
    stet test
    stet build && slow/floods.py tmp/main    # the largest inputs, in about five minutes
    slow/mail_backlog.py tmp/main            # a pile of the longest emails, in about two

It needs no settings or data. Create an account with the code that the terminal prints in place of mail, start a project, and invite people from its Team tab. [NOTES.md](NOTES.md) says who may do what. Staff and admins look after accounts, and see every address there. Admins can demote or disable each other.

## Limits
### Hours and requests
- **A worker may take back their own time,** even after a grant, and log other time in its place. So they can work past a ceiling without asking, and only the task's history shows it.
- **The lead may grant their own request.** The history shows that too.
- **Only the entry that crosses a ceiling is held.** A task that's already at its ceiling takes no entry until more is granted, even for time that has been worked.
- **Unfunded time is never paid.** To pay for it after all, take it back and have its worker log it again under a grant.
- **Finishing a task ends its request with no reason and no email,** and leaves any held time unfunded.
- **The server still lets the lead withdraw another's request,** to the same effect. The page offers them only Decline.
- **A task's new worker can withdraw the last one's request,** which leaves that person's held time unfunded though the lead never decided.
- **The earliest day for time is 1 January 2000.** An entry can be lowered but not raised, so log any missing hours as a new one.

### People
- **Nobody takes over from a disabled lead,** and any of the staff can disable one. The team is told, and no hours are granted until staff enable the account again. So hand over before you leave.
- **A new lead doesn't have to agree.** A lead can hand a project to a teammate and leave, and whoever is then alone on it can't leave it.
- **The lead isn't told that a worker's account is disabled,** and can give them a task, which no other worker can then take.
- **An invitation misses an address whose accent is encoded differently,** as when é is one character in the account and e with a combining accent in the invitation. Signing in takes either.
- **İ doesn't count as a capital i.** İpek@example.com and ipek@example.com are two addresses, and each can have an account.
- **Two names that differ only by an invisible character look the same** in the choice of a worker, and get no addresses beside them. The Team tab has those.

### Email
- **An email that the relay refuses is tried for as long as its recipient is on the team.** Only the server's log shows that, and the lead isn't told.
- **An email can be dropped for good, and the lead isn't told of that either.** That happens if its recipient is off the team or disabled at any try, however briefly, or if the answer was given while a mail setting was missing or mistyped.

### Size and the timesheet
- **No project is deleted or archived,** not even one whose total was mistyped.
- **There's no quota,** and anyone may join. So one account can fill the server, or send any number of invitations, which are declined one at a time.
- **A board is sent whole,** and neither it nor its tasks' sheets open once it's too large. With the longest text, the server sends 16,000 tasks and not 36,000. The home screen still opens, and grows only with the number of projects that someone has chosen to join.
- **A timesheet is sent whole,** and doesn't open once it's too large. With the longest notes and titles, that's past about 28,000 entries. With short ones, the server sends 100,000, which is over 20 MB. The rest of the project still works, and each task's sheet still has its entries.
- **The timesheet goes by names and titles.** Its filters add two namesakes' hours together, and those of two tasks with one title.
- **The timesheet has no filter for days,** and a search for one can match others. "Nov 11, 2026" also finds 21 November.

## What's proved
The proofs trust Stet's store, which makes one change at a time, and its sign-in, which says who is calling. They cover only the server, from the call that it gets to the reply that it sends.

Nothing about the spelling of an address is proved: neither which spellings count as the same one, nor that an invitation is saved for the address that the lead typed. So below, "their address" means one that the server takes to be theirs.

### Of every mutation, including any that's added later
The store also checks each of these as it saves.

- Hours spent, hours still allotted and the reserve add up to the project's total, and the total never changes. A finished or dropped task has nothing allotted.
- The reserve is never below zero, in whatever order grants arrive.
- Only the lead takes hours from the reserve, adds a task, moves a ceiling, or drops or reopens a task.
- While a task has time logged, its ceiling moves only upward, and only by a grant that ends a waiting request. A ceiling is always the task's plan plus the grants in its history.
- A task's spent hours are the sum of the time logged on it, and its unfunded hours the sum of its unfunded entries. Nobody logs or holds time in another's name, or logs it for a day before 2000.
- Held time doesn't change until its request ends. Then each hour of it becomes spent or unfunded, under the same person, day and note. It's paid only by the lead's grant, first and as far as that goes.
- Time becomes unfunded in no other way, and an unfunded entry never becomes a spent one. Lowering or taking back unfunded time moves neither the spent hours nor the ceiling.
- A request is made only on an open task that has time logged. Only the lead declines one, and the line of history has a reason.
- Only the lead changes another's entry, and only by removing it or lowering its hours. That always gets a line of history in the lead's name, with whose time it was and how much came off.
- Logged time changes only by the task's worker or the lead, and no entry is changed or removed while a request is waiting. On a closed task it changes only by the lead's removing or lowering an entry.
- A worker changes only their own task, or takes a free one. Only the lead renames a task or gives it away, and only to someone on the team.
- A task whose worker is off the team is never saved with no worker. It stays theirs unless it goes to someone else.
- Each step of a task, from planning it to reopening it, gets exactly one line of history. Logging time that fits, renaming and a change of worker get none.
- A line says what really happened, who did it and when. That includes whose time was held, paid or left unfunded, and how much.
- The history is never rewritten. Its moves add up to what has left the reserve, for each task and for the project.
- Only the lead invites, removes someone else, renames the project or hands it over, and the lead is always on the team. No project is handed to a disabled account, though a lead's own can be disabled later.
- Once a project is started, nobody joins its team without an invitation to their address, and joining uses that up. Only the lead or whoever was invited ends one.

### Of today's queries and mutations
What's proved of a query holds for any reply that it sends. That a teammate gets a reply at all is only tested.

- **The four figures add up,** for a project and on the home screen. The total and the reserve are the saved ones, and spent and allotted are sums over all of that project's tasks, with no held or unfunded time.
- **The chart of drains and refills is true** of each task in it, and leaves out none that drained or refilled. With the planned hours, it leads from the total to the reserve.
- **These fair calls are accepted,** from someone who may make them and who has seen the task or the entry as it now stands:
  - A grant that the reserve can pay, which moves just its hours, or a decline. Time that has since been logged under the ceiling stops neither.
  - Planning a task that the reserve can pay for, logging time that fits, and asking once time is logged. Each saves the hours that were sent.
  - An entry past the ceiling, if its request covers the rest. It's spent up to the ceiling, and the rest is held under its person, day and note.
  - Finishing or dropping a task, which returns its unused hours.
  - The lead's lowering or taking back any entry while no request waits. The task stays open or closed as it was, and the reserve is refilled only by spent time from a closed task.
- **An entry past the ceiling is saved only on the offer that's sent with it.** It logs the hours that the offer says fit, and holds the rest. That's with a request of the time and hours that the offer names, or if it names none, with a new one that has the hours and words that were sent. That the page sends the offer which it showed is only tested.
- **An answer's email has the right facts.** A grant, a decline or a drop that ends another's request prepares just one email, for whoever asked, and no other step prepares one. Its answer, reason, held time and lead agree with the history. Its titles, hours asked for and hours left are the saved ones. That it's then queued, worded properly and sent is only tested.
- **That email is addressed to the asker alone,** and sending only begins if they're on the team and aren't disabled. The second check, just before the relay takes it, is only tested.
- **An outsider learns nothing by naming a project,** even if they're an admin or have been removed. They get one fixed refusal, whatever is saved, unless the store is busy and turns them away as it would anyone. This covers the calls that src/privacy.stet lists. Today that's all that take a project's id, but for accepting and declining an invitation, which are only tested.
- **The home screen's projects and tasks come only from one's own teams.**
- **Only the lead is sent the addresses in the team's list,** whether of teammates or of those who are invited.
- **The invitations that are found for an address were all made to it,** and each shows its own lead's address. That the caller's own address is the one looked up is only tested.

The proofs of fair calls suppose that:
- the day is neither too early nor too late, by a check that's only tested
- the store's new ids are unused, and its indexes and its queue of jobs work
- a task's unfunded hours fit in 64 bits
- the reserve and the task together hold no more than the total, and no entry is more than its task's spent hours, or its unfunded hours if it's unfunded. These follow from the sums above, but that step isn't proved.

## What's checked on every change
These aren't proved, but a change that would break one isn't saved: no task is spent past its ceiling, a task that has held time is at its ceiling, a request says what's left to do and asks for at least its held hours, no held time is for a day before 2000, and only staff set someone else's name.

The compiler checks that only src/access.stet and the store's rules look inside a project's rows. The indexes in src/state.stet do too, and any code can search those. They have each task's worker, whether it's closed and whether a request waits, each entry's task and day, each line's task, whether it moved the reserve, and whether it's a request or an answer. An email that's waiting to go is a copy of what it says, and any code can read that too.

It also checks that only the board and the reserve's charts call for the list of all of a project's tasks, and only the timesheet for all of its entries.

## What's only tested
- That the store's rules mean what they say. src/rules.tests breaks them on purpose.
- That the other mutations accept a fair call, and that titles, days, notes and reasons are saved as they were typed, other than those of held time.
- The cards, the history and the timesheet as they're sent, a project's total of unfunded time, and the reserve's chart of steps. src/model.tests compares their hours and names with a plain model, on generated steps.
- Two grants, entries or corrections that are sent together, a crash, a restart, a lost reply and a screen that's out of date. That includes refusing a decision about a task that has changed, changed back or had time held, and a correction of an entry that has changed.
- That a press past the ceiling is stopped once by someone else's change, even one that's undone, says what changed and keeps the typing. src/offers.tests draws the changes.
- Which answer is at the top of a sheet, and that a request which the release before held time saved can be answered, for which test/old_requests.py starts on a store of that release's.
- That an answer's email is sent, and its wording and link. That includes a relay that's down, slow or refuses it, a restart, a crash, a site with no mail, and that nothing is sent for the answers in an older store, for which test/old_answers.py starts on one. src/model.tests compares the emails with its model too.
- That an invitation ends at a handover, and that a teammate can't be given a spare one to come back with.
- That a task's sheet, the reserve's charts and the list of invitations stay small, however many requests, entries or invitations others pile up.
- Which tasks the home screen has, its counts of the rest, and that it opens on a crowded project, for which test/crowded_home.py adds 36,000 tasks.
- That each form uses the address that was typed, and that its two spellings reach one account. test/old_addresses.py starts on an older store that has both.
- That an entry which comes back brings its day.
- That the server lets any address with an account be invited and accept, that the lead can tell namesakes apart, and that a team is told while its lead is disabled.
- That no other route tells an outsider about a project, or a worker about who is invited or a teammate's address, and the rest of what an invitation shows. Nothing checks how long a reply takes.
- The wording of each refusal, and which days have come.
- Accounts, and all of the page, including its warnings about unfunded time, its count of other requests, and how it draws the figures and the sizes of its bars. It's the page that stops a blank password before a code is mailed. Its buttons are compared with the model too. The tests of its layout need Chromium.

## Reading the code
Begin with src/task.stet, which has what can happen to a task, and src/ledger.stet, which moves the reserve and settles held time. src/state.stet lists the tables and the rules, src/rules.stet spells the rules out, and src/access.stet says who may see and do what. share/offer.stet says when an offer to hold time no longer stands. src/answer_mail.stet queues and sends an answer's email, and src/notice.stet words it. src/accepted.stet, src/privacy.stet, src/sums.stet and src/told.stet are proofs, and never run. The page starts in site/src/app.stet.

The page uses Stet's look, data table, dialogs, tabs, toasts, tooltips, avatars and icons. It leaves out extra/sortable, since a task's column follows from its hours and can't be chosen by dragging; the combobox, since a task has one worker from a small team; and menus and shortcuts, since each screen has only a few buttons. Stet has no part for charts, so those are plain markup.

## Putting it online
Stet's pages are experimental, and `stet doc KNOWN.pages` lists their known bugs.

For a hosting service, run `stet release --verify --target x86_64-linux-gnu` and then `stet deploy docker`, which adds a Dockerfile and out/backup. Ship everything in out/, and give it these settings. `stet doc DEPLOY BACKUPS` has the rest.
- HOST=0.0.0.0 serves other machines, and PORT is 8080 by default. HOSTS lists the names that people call it by, separated by commas, such as notes.example.com or a router's nas.lan or nas.fritz.box. The server refuses any other, apart from an address or a local name such as localhost.
- STET_BEHIND_PROXY=https says that a proxy in front of it handles TLS. With no proxy, as on a local network, set it to `none`. Passwords and cookies then travel unencrypted.
- DATA is the folder that it saves in, which has to be on a disk that lasts. After the first start, set DATA_THERE=1, so that it won't start empty if that disk is missing. Back it up with `out/backup --from FOLDER --to NEW_FOLDER`, and never with cp.
- ADMIN_EMAIL and ADMIN_PASSWORD add an admin. Use an address that's yours, since its mail can reset the password. If no admin can sign in, a new address adds another.
- SMTP is the mail relay's HOST:PORT, and SMTP_LOGIN is user:password@HOST if it needs a login. MAIL_FROM is the sender's address, and SITE_URL is where a mail's links lead. While one of SMTP, MAIL_FROM and SITE_URL is missing or malformed, nobody can join, and answers are saved but never emailed.
