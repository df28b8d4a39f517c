# Notes

## Open questions
None.

## Rules that always hold
### Hours
- Hours spent, hours still allotted and the reserve add up to the project's total, which never changes.
- The reserve is never below zero, even when two grants are made together.
- No task is spent past its ceiling, and one that's at its ceiling takes no entry.
- A task's ceiling is its plan plus its grants. While it has time logged, only a grant moves the ceiling, and a request is granted only once.
- A finished or dropped task holds no unused hours. They're back in the reserve.
- Every hour of an accepted entry is exactly one of spent, held or unfunded, until it's lowered or taken back. It stays under its own person and day, whoever ends its request, and even if that person has left the team.
- A task's spent hours are the sum of the time that's logged on it. Held and unfunded hours don't count as logged, and are in none of the four figures and neither chart.
- Held time becomes spent only by the lead's grant, and only once. What isn't paid when its request ends is unfunded, and nothing pays for it later.
- An entry past the ceiling is saved whole or not at all, and only as it was offered. A typed request is never dropped without a word.
- A request for more hours is made on an open task that has time logged, says what's left to do, and asks for at least the hours that are held with it. Only one waits at a time.
- While a request waits, none of that task's time is lowered or taken back, by anyone, and its sheet says so.
- A task's history has one line for each step, in the name of whoever took it, and is never rewritten. It says whose time was held, paid, left unfunded, lowered or taken back, and how much. Logging time under the ceiling, renaming and a change of worker aren't steps.

### People
- **A visitor** can join or sign in, and nothing else.
- **Anyone who is signed in** can start a project, which they then lead, and can answer an invitation to their address.
- **Only a project's team** sees anything of it. They see all of it, but for the addresses of teammates and of those who are invited, which only the lead sees. Someone who is invited sees its title, and its lead's name and address.
- **A worker** can take a task that nobody has. On their own tasks they log time, ask for more and finish. Nobody enters time in another's name.
- **Only the lead** adds, renames or gives away a task, grants hours, declines a request, drops or reopens a task, or takes anything out of the reserve. The lead can also do a worker's part on any task.
- **Only the lead** changes another's time, and only downward.
- **Only the lead** invites or removes people, or hands the project over.
- **Nobody joins a team without an invitation.** Each works once, and is for the address that the lead typed, so no other mailbox gets it.
- **A project's lead** is always on its team, and so has to hand over before leaving. A task is given only to someone who is on the team, and a project isn't handed to a disabled account.
- **Nothing that others add to a project** stops someone's home screen from opening.
- **Staff and admins** look after accounts. That gives them no way into a project.

### Email
- No email tells of an answer that wasn't saved, and each agrees with the task's history.
- Trouble with mail never stops or undoes an answer, and the lead doesn't wait for the email.
- An answer is emailed only to whoever asked, even if the task is now someone else's. It goes only if they're on the team, with an account that isn't disabled, when it's sent.

## Other rules that a user would notice
### Tasks
- Hours go to two decimal places, and no amount is over a million.
- A task has one worker at most, and is free to take while its worker is off the team. If they rejoin before someone takes it or the lead chooses another worker, it's theirs again, whatever else has been edited.
- The lead can edit a task's ceiling either way while it has no logged time and no grants. If time is logged while they're typing one, the field goes back to the plan and is locked.
- Reopening a task takes back the hours that it returned, so it's refused if the reserve no longer has them.
- A decision about a task is refused if its hours, stage or request have changed since the person saw it, even if they've been changed back. But time that's logged under the ceiling doesn't stop a grant, a decline or a withdrawal. Newly held time does.

### Logging time
- Time can be logged for a day once it has begun somewhere on Earth. The form suggests the worker's own today, and keeps that day once they've begun typing. An entry that comes back, as after a reload, brings its day, and one that's only quoted in a notice has the day on which it was begun.
- While a request waits, time can be logged up to the ceiling, and the card stays under In progress until it gets there. An entry that passes the ceiling has its rest held with that request.
- Once hours that would pass the ceiling are typed, the next press saves nothing and says what changed if someone else makes or ends a request on the task, or changes how much fits. That's so even if the change is then undone, or the press is already on its way. The typing stays in sight, and a second press does what the button then says. If nothing fits any longer, the form goes and a notice quotes the typing.
- A typed request that won't be sent, because another waits or the entry fits, stays in sight and is marked. A notice says so again once the time is saved.
- Wherever a request is shown, so are its held hours. They reach the timesheet when it ends, as rows of their own.
- The page warns before any step that would leave time unfunded. A task's sheet and the timesheet mark unfunded time and total it apart, and the project's page shows any total.

### Correcting time
- A worker can take back their own entry while the task is open and is still theirs. The lead can take back or lower anyone's, on any task, even one that's saved for a day before 2000. Either is refused if the entry has been lowered since the person saw it.
- A lowered entry keeps its person, day and note. An open task can use the hours that came off. A finished or dropped one stays closed, and they go to the reserve.
- Unfunded time is corrected in the same way, and its line of history is marked. That moves no figure.

### Answering a request
- The lead may grant more or less than was asked for, and either ends the request. The form offers what was asked for, or all of the reserve if that's less, and the offer doesn't move while it's on the screen. It shows how many other requests wait in the project, and their total.
- Withdrawing or declining a request leaves the task open, and finishing or dropping the task ends its request. The lead is offered Withdraw on their own request, and Decline on another's.
- A decline needs a reason, of up to 1,000 characters, and a grant or a drop may have one. The history keeps it.
- The top of a task's sheet shows the latest grant, decline or drop until the next request. A drop counts even if no request was waiting, and stays there after a reopening.

### The answer's email
- A grant, a decline or a drop that ends another's request sends one plain-text email. Nothing else about a project is emailed, and there's no setting to turn it off.
- Its subject is "Granted: ", "Declined: " or "Dropped: ", and the task's title, with a space for any line break or other control character. Its text has the project, the task, who answered, the hours asked for and any granted, any reason, how much of any held time was paid and how much is unfunded, the hours left under the ceiling unless the task was dropped, and a link to the task's sheet. All of that is as it was at the answer, however late the email goes.
- While the relay is down or refuses an email, it's tried again, up to ten minutes apart and across restarts. One that's waiting when the site loses its mail settings goes once they're back. So emails can arrive out of order. One comes twice only if sending it was cut short.

### Addresses and invitations
- Every form uses the address as it was typed, less any spaces around it. Capitals don't matter, in any script but for İ. Accents do, and straße.de isn't strasse.de.
- An invitation to a project waits on the home screen, and ends when the lead hands over. The newest five are shown, and more on request. Inviting again makes one the newest.
- Any address that can have an account can be invited. If what's before the @ is all ASCII, the invitation finds müller.de and xn--mller-kva.de alike, and the lead's list shows the second spelling. Otherwise it finds only the spelling that was typed.
- jo@müller.de signs in to the account that's saved that way, or if there's none, to jo@xn--mller-kva.de. So does a reset of the password. It doesn't work the other way round.
- Neither joining nor the staff's invitation makes an account for an address that has one in the other spelling. Where both already have one, each keeps its own, and an invitation that finds both spellings reaches both.
- The form for joining stops a blank password before a code is mailed.

### Screens
- The lead sees each teammate's address on the Team tab, and when asked about handing over or removing. The choice of a worker has it only for those who share a name, which ignores capitals and spacing.
- The notice that the lead's account is disabled is on the project's page and on each task's sheet.
- Each of the home screen's two lists of tasks has a project's oldest 25 at most, and says how many more that project has, with a link to its board.
- A task's sheet shows its latest 25 entries and lines of history, and more on request. The timesheet has every entry.
- Closing a dialog or a task's sheet asks first if something typed in it would be lost. Cancel doesn't ask.
- The chart counts grants as draining the reserve, and unused hours of closed tasks as refilling it, including any that the lead has corrected since. Planned hours are shown apart.
- The chart of steps opens on the latest, and prints the reserve at each.
