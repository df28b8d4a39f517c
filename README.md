# Stop and Ask

Stop and Ask is a task board for a team whose project has only so many hours. It makes sure that the project's lead decides on every overrun, and can see what pays for it.

The lead gives each task a **ceiling**, which is the most hours that may be spent on it. The hours that no task has are the **reserve**. Workers log their time, so each hour of the total is either **spent**, still **allotted** to an open task, or in the reserve.

A worker who needs more hours says what's left to do, and asks for them. The lead can decline, drop the task, or grant hours, which raises the ceiling and drains the reserve. A task that's finished or dropped refills the reserve with what it didn't use.

If a worker enters more time than fits under the ceiling, the rest is **held** with their request, and a grant pays for that first. Whatever isn't paid when the request ends is **unfunded**: it stays on record, but never counts as spent.

## Try it
You need Stet, and Node 22.15 or later. Start the server in this folder:

    stet run --watch

It saves its data in data/, and prints each email in the terminal instead of sending it. Open http://127.0.0.1:8081 in one window for Ann, who will lead, and in a private window for Bo, who will work.

1. Ann presses **Create an account**, enters `ann@example.com`, the name `Ann` and the password `a-password`, and presses **Join**. She copies the code from the terminal, and presses **Join** again. Bo does the same with `bo@example.com` and `Bo`.
2. Ann presses **New project**, enters `Museum site` and `100` total hours, and presses **Start project**.
3. On the **Team** tab, she enters `bo@example.com` and presses **Invite**. An invitation isn't emailed, so Bo finds it on his home screen. He presses **Join**, and opens the project.
4. On the **Board** tab, Ann presses **New task**, enters `Insulation` with a ceiling of `10` and Bo as its worker, and presses **Add task**. She adds `Signage` for him too, with a ceiling of `20`.
5. Bo opens Insulation, enters `8` hours and presses **Log time**.
6. He then enters `5` hours, of which only 2 fit. He enters `The eaves` as what's left to do and `6` as the hours needed, and presses **Log 2 h and ask for more**. The other 3 h are held.
7. Ann opens Insulation, where the 6 h are filled in, and presses **Grant**. That pays for the 3 h that were held, and leaves Bo 3 h for the eaves. The terminal prints his email.
8. Bo closes Insulation, opens Signage, and logs `12` hours.
9. Signage is done, so he presses **Finish task** and then **Finish it**. Its unused 8 h go back to the reserve.

The top of the project's page has these figures, which always add up to 100 h.

| After step | Spent | Allotted | Reserve |
|-|-|-|-|
| 2, starting the project | 0 h | 0 h | 100 h |
| 4, planning both tasks | 0 h | 30 h | 70 h |
| 5, logging 8 h | 8 h | 22 h | 70 h |
| 6, running past the ceiling | 10 h | 20 h | 70 h |
| 7, granting 6 h | 13 h | 23 h | 64 h |
| 8, logging 12 h | 25 h | 11 h | 64 h |
| 9, finishing early | 25 h | 3 h | 72 h |

The chart on the **Reserve** tab now shows that Insulation drained 6 h, and that Signage refilled 8 h. [NOTES.md](NOTES.md) has the rest of the rules, such as who may do what.

## What's proved and what's only tested
The three promises in [SPEC.md](SPEC.md) are proved of every change that a call can make, including any call that's added later.

1. **Hours spent, hours still allotted and the reserve add up to the project's total.** The four figures that the server sends are proved to be those of that project. How the page draws them is only tested.
2. **Only the lead can grant more time.** Nobody else can raise a ceiling, or take anything from the reserve.
3. **Two grants made together never take the reserve below zero.** No single change does, and Stet's store makes one change at a time.

The proofs trust that store, and Stet's sign-in, which says who is calling. They cover only the server, from the call that it gets to the reply that it sends, so the data that an older release saved is only checked as the server starts. Nothing about the spelling of an address is proved, so below, "their address" means one that the server takes to be theirs.

### Also proved of every change
The store checks each of these as it saves, too.

- A project's total never changes, and a finished or dropped task has nothing allotted.
- A ceiling is its task's plan plus its grants. While the task has time logged, it moves only by a grant that ends a waiting request.
- A task's spent and unfunded hours are the sums of its entries. Nobody logs or holds time in another's name, or logs it for a day before 2000.
- Held time doesn't change until its request ends. Then a grant pays for as much as it can, and the rest becomes unfunded, under the same person, day and note. Time becomes unfunded in no other way, and is never paid later.
- A request is made only on an open task that has time logged, and none of that task's time is lowered or taken back while it waits. Only the lead declines one, and has to give a reason.
- Only the lead changes another's entry, or one on a closed task, and only by lowering or removing it.
- A worker changes only their own task, or takes a free one. Only the lead adds, renames, drops or reopens a task, or gives it away, and only to someone on the team. A worker who is off the team loses a task only to another worker.
- Each step of a task gets one line of history, which truly says what happened, who did it and when. Logging time that fits, renaming and a change of worker aren't steps. The history is never rewritten, and accounts for every hour that has left the reserve.
- Only the lead invites, removes someone else, renames the project or hands it over. The lead is always on the team, and no project is handed to a disabled account.
- Once a project is started, nobody joins its team without using up an invitation to their address. Only the lead or whoever was invited ends one.

### Proved of today's calls
What's proved of a reply holds whenever one is sent. That a teammate gets one at all is only tested.

- **The chart of drains and refills is true** of each task in it, and leaves out none that drained or refilled. With the planned hours, it leads from the total to the reserve.
- **Fair calls are accepted, and save or move the right hours,** if the caller may make them and has seen the task or the entry as it now stands. Those are a new task or a grant that the reserve can pay for, time that fits, an entry that crosses the ceiling with a request that covers the rest, a request once time is logged, a decline, a finish, a drop, and the lead's lowering or taking back an entry while no request waits.
- **An entry past the ceiling is saved only on the offer that's sent with it,** which says how much fits and which request holds the rest. That the page sends the offer which it showed is only tested.
- **A grant, a decline or a drop that ends another's request prepares one email, with the right facts,** and no other step prepares one. It's addressed to the asker alone, and sending only begins if they're on the team and aren't disabled. That it's queued, worded properly, stopped if they leave at the last moment, and sent is only tested.
- **An outsider learns nothing by naming a project,** even if they're an admin. They get one fixed refusal, unless the store is busy and turns them away as it would anyone. This covers the calls in src/privacy.stet, which today are all that take a project's id, but for answering an invitation.
- **The home screen's projects and tasks come only from one's own teams,** and only the lead is sent the addresses in the team's list.
- **The invitations that are found for an address were all made to it,** and each shows its own lead's address. That the caller's own address is the one looked up is only tested.

The proofs of fair calls suppose that the day passes a check which is only tested, that the store's new ids, indexes and queue of jobs work, and that a task's unfunded hours fit in 64 bits. They also suppose that the reserve and the task together hold no more than the total, and that no entry is more than its task's spent or unfunded hours. Those two follow from the sums above, but that step isn't proved.

### Checked, but not proved
A change isn't saved if it would spend a task past its ceiling, hold time on a task that's under its ceiling or for a day before 2000, make a request that doesn't say what's left or doesn't cover its held hours, or let anyone but staff set another's name.

The compiler checks that only src/access.stet and the store's rules can open a project's rows, and that only the board, the charts and the timesheet ask it for a list of them all. Any code can still read an email that's waiting to go, and search the indexes in src/state.stet, which have such facts as a task's worker and an entry's day.

### Only tested
Everything else is only tested, and that includes all of the page, the accounts and the wording of each refusal.

- src/rules.tests breaks the store's rules on purpose, to show that they mean what they say.
- src/model.tests takes generated steps, and compares the cards, the history, the entries, the chart of steps, the emails and the page's buttons with a plain model.
- Scenes run the real page against the real server, and src/readme.tests follows the example above. They try calls that are sent together, crashes, lost replies, screens that are out of date, a mail relay that fails, and the spellings of an address. The tests of the layout need Chromium.
- src/access.tests looks for any other way that an outsider could learn of a project, or a worker of an address. Nothing checks how long a reply takes.
- The scripts in test/ and slow/ run the built server on stores that older releases saved, with a slow relay, and with tens of thousands of rows.

## Limits
### Hours and requests
- **A worker may take back their own time,** even after a grant, and log other time in its place. So they can work past a ceiling without asking, and only the task's history shows it.
- **The lead may grant their own request.** The history shows that too.
- **Only the entry that crosses a ceiling is held.** A task that's already at its ceiling takes no entry until more is granted, even for time that has been worked.
- **Unfunded time is never paid.** To pay for it after all, take it back and have its worker log it again under a grant.
- **Finishing a task ends its request with no reason and no email,** and leaves any held time unfunded.
- **The server still lets the lead withdraw another's request,** to the same effect. The page offers them only Decline.
- **A task's new worker can withdraw the last one's request,** which leaves that person's held time unfunded though the lead never decided.
- **The earliest day for time is 1 January 2000.** An entry can be lowered but not raised, so log any missing hours as a new one.

### People
- **Nobody takes over from a disabled lead,** and any of the staff can disable one. The team is told, and no hours are granted until staff enable the account again. So hand over before you leave.
- **A new lead doesn't have to agree.** A lead can hand a project to a teammate and leave, and whoever is then alone on it can't leave it.
- **The lead isn't told that a worker's account is disabled,** and can give them a task, which no other worker can then take.
- **An invitation misses an address whose accent is encoded differently,** as when é is one character in the account and e with a combining accent in the invitation. Signing in takes either.
- **With an accent before the @, an invitation doesn't find the domain's other spelling.** One to zoë@müller.de misses the account zoë@xn--mller-kva.de, though she can sign in as the first.
- **ADMIN_EMAIL can add a second account for a mailbox** that has one in the other spelling, such as jo@xn--mller-kva.de beside jo@müller.de.
- **İ doesn't count as a capital i.** İpek@example.com and ipek@example.com are two addresses, and each can have an account.
- **Two names that differ only by an invisible character look the same** in the choice of a worker, and get no addresses beside them. The Team tab has those.

### Email
- **An email that the relay refuses is tried for as long as its recipient is on the team.** Only the server's log shows that, and the lead isn't told.
- **An email can be dropped for good, and the lead isn't told of that either.** That happens if its recipient is off the team or disabled at any try, however briefly, or if the answer was given while a mail setting was missing or mistyped.
- **A SITE_URL with a query makes an email's link "about:invalid".** So leave out any ? and what follows it.

### Size and the timesheet
- **No project is deleted or archived,** not even one whose total was mistyped.
- **There's no quota,** and anyone may join. So one account can fill the server, or send any number of invitations, which are declined one at a time.
- **A board is sent whole,** and neither it nor its tasks' sheets open once it's too large. With the longest text, the server sends 16,000 tasks and not 36,000. The home screen still opens, and grows only with the number of projects that someone has chosen to join.
- **A timesheet is sent whole,** and doesn't open once it's too large. With the longest notes and titles, that's past about 28,000 entries. With short ones, the server sends 100,000, which is over 20 MB. The rest of the project still works, and each task's sheet still has its entries.
- **The timesheet goes by names and titles.** Its filters add two namesakes' hours together, and those of two tasks with one title.
- **The timesheet has no filter for days,** and a search for one can match others. "Nov 11, 2026" also finds 21 November.

## Working on it
    stet prove
    stet test --scripts
    stet build && slow/floods.py tmp/main    # the largest inputs, in about five minutes
    slow/mail_backlog.py tmp/main            # a pile of the longest emails, in about two

The server is in src/, the page is in site/, and share/ has what both use. [AGENTS.md](AGENTS.md) says where a change goes.

Begin with src/task.stet, which has what can happen to a task, and src/ledger.stet, which moves the reserve and settles held time. src/state.stet lists the tables and the rules, src/rules.stet spells the rules out, and src/access.stet says who may see and do what. src/accepted.stet, src/lookup.stet, src/privacy.stet, src/sums.stet and src/told.stet are for proofs, and never run. The page starts in site/src/app.stet.

The page uses Stet's look, data table, dialogs, tabs, toasts, tooltips, avatars and icons. It leaves out extra/sortable, since a task's column follows from its hours and can't be chosen by dragging; the combobox, since a task has one worker from a small team; and menus and shortcuts, since each screen has only a few buttons. Stet has no part for charts, so those are plain markup.

## Putting it online
Stet's pages are experimental, and `stet doc KNOWN.pages` lists their known bugs.

For a hosting service, run `stet release --verify --target x86_64-linux-gnu` and then `stet deploy docker`, which adds a Dockerfile and out/backup. Ship everything in out/, and give it these settings. `stet doc DEPLOY BACKUPS` has the rest.
- HOST=0.0.0.0 serves other machines, and PORT is 8080 by default. HOSTS lists the names that people call it by, separated by commas, such as notes.example.com or a router's nas.lan or nas.fritz.box. The server refuses any other, apart from an address or a local name such as localhost.
- STET_BEHIND_PROXY=https says that a proxy in front of it handles TLS. With no proxy, as on a local network, set it to `none`. Passwords and cookies then travel unencrypted.
- DATA is the folder that it saves in, which has to be on a disk that lasts. After the first start, set DATA_THERE=1, so that it won't start empty if that disk is missing. Back it up with `out/backup --from FOLDER --to NEW_FOLDER`, and never with cp.
- ADMIN_EMAIL and ADMIN_PASSWORD add an admin. Use an address that's yours, since its mail can reset the password. If no admin can sign in, a new address adds another. Staff and admins look after accounts at /people, and see every address there. Admins can demote or disable each other.
- SMTP is the mail relay's HOST:PORT, and SMTP_LOGIN is user:password@HOST if it needs a login. MAIL_FROM is the sender's address, and SITE_URL is where a mail's links lead. While one of SMTP, MAIL_FROM and SITE_URL is missing or malformed, nobody can join, and answers are saved but never emailed.
