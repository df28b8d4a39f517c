# Stop and Ask

A task board for projects that have only so many hours. A lead gives each task a ceiling and keeps the rest in reserve. Workers log their time, and at a ceiling they stop, say what's left and ask for more. The lead grants hours or drops the task. Finished and dropped tasks return what they didn't use, and a chart shows which tasks drained or refilled the reserve.

    stet run --watch    # serves it at http://127.0.0.1:8081, and needs Node 22.15 or later
    stet prove
    stet test

It needs no settings or data. Create an account with the code that the terminal prints in place of mail, start a project, and invite people from its Team tab. [NOTES.md](NOTES.md) says who may do what. Admins look after accounts, and can demote or disable each other.

## What's proved
These are proved for every mutation, including any that's added later. The proofs trust Stet's store, which makes one change at a time, and also checks each of these as it saves.

- Hours spent, hours still allotted and the reserve add up to the project's total, and the total never changes. A finished or dropped task has nothing allotted.
- Only the lead takes hours from the reserve, adds a task, moves a ceiling, or drops or reopens a task.
- While a task has time logged, its ceiling moves only upward, and only by a grant that ends a waiting request.
- A task's spent hours are the sum of the time logged on it, and nobody logs or takes back another's time.
- A worker changes only their own task, or takes a free one.
- The history is never rewritten, and its moves add up to what has left the reserve.
- Only the lead invites, removes someone else, renames the project or hands it over. Nobody joins a team without an invitation to their address.

It's also proved that a task accepts any time that fits under its ceiling while it's open, and a request just when it's at the ceiling; that a grant raises the ceiling by just its hours; and that each task's figures for the chart explain the whole difference between its plan and what it holds. That the mutations pass on what was typed is only tested.

## What's checked on every change
These are conditions on the saved types, so a change that would break one isn't saved: the reserve is never below zero, no task is spent past its ceiling, and a request says what's left to do.

## What's only tested
- Two grants or two entries that are sent together, a crash, a restart, a lost reply and a screen that's out of date.
- That outsiders, including admins and people who have been removed, see nothing of a project. Its rows are private, and the compiler checks that only src/access.stet and the store's rules look inside them.
- The wording of each refusal, and that time can't be logged for a day that hasn't come.
- All of the page, including its figures and the sizes of its bars.

## Reading the code
Begin with src/task.stet, which has what can happen to a task, and src/ledger.stet, which moves the reserve. src/state.stet lists the tables and the rules, src/rules.stet spells the rules out, and src/access.stet says who may see and do what. The page starts in site/src/app.stet.

The page uses Stet's look, data table, dialogs, tabs, toasts, tooltips, avatars and icons. It leaves out extra/sortable, since a task's column follows from its hours and can't be chosen by dragging; the combobox, since a task has one worker from a small team; and menus and shortcuts, since each screen has only a few buttons. Stet has no part for charts, so those are plain markup.

## Putting it online
Stet's pages are experimental, and `stet doc KNOWN.pages` lists their known bugs.

For a hosting service, run `stet release --verify --target x86_64-linux-gnu` and then `stet deploy docker`, which adds a Dockerfile and out/backup. Ship everything in out/, and give it these settings. `stet doc DEPLOY BACKUPS` has the rest.
- HOST=0.0.0.0 serves other machines, and PORT is 8080 by default. HOSTS lists the names that people call it by, separated by commas, such as notes.example.com or a router's nas.lan or nas.fritz.box. The server refuses any other, apart from an address or a local name such as localhost.
- STET_BEHIND_PROXY=https says that a proxy in front of it handles TLS. With no proxy, as on a local network, set it to `none`. Passwords and cookies then travel unencrypted.
- DATA is the folder that it saves in, which has to be on a disk that lasts. After the first start, set DATA_THERE=1, so that it won't start empty if that disk is missing. Back it up with `out/backup --from FOLDER --to NEW_FOLDER`, and never with cp.
- ADMIN_EMAIL and ADMIN_PASSWORD add an admin. Use an address that's yours, since its mail can reset the password. If no admin can sign in, a new address adds another.
- SMTP is the mail relay's HOST:PORT, and SMTP_LOGIN is user:password@HOST if it needs a login. MAIL_FROM is the sender's address, and SITE_URL is where a mail's links lead.
