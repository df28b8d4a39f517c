# Reviews

## 2027-01-08, of 894bf97
Four bugs, none of them in the hours or the emailed answers. I found no way to break the sum, overdraw the reserve or grant as a worker.

### What I tried
- **The built server, with a relay of my own:** odd and longest titles, reasons and addresses; the edges of hours and days; eight missing or malformed mail settings; a relay that's down, that takes 130 s to confirm, or that refuses one person's 40 emails while another's go; and 60 grants sent 20 at a time at a reserve that could pay 13, then a kill and two restarts. Just 13 were saved, and each was emailed once.
- **The page, in scenes:** a change while a confirmation is open, lost replies, double presses, Back, reloads, a form that goes away under its typing, and hours typed in four locales.
- **The page, in Chromium 156 on the built server:** joining, signing in, resetting a password and inviting.

### Bugs, worst first
1. **An invitation goes to another address, whose owner can join the project.**
   - Input: `di@straße.de` and `di@strasse.de` are two people's accounts, at two domains. In Chromium, the lead types `di@straße.de` on the Team tab and presses Invite.
   - Right: the first is invited, and the second sees nothing. NOTES.md says that any address that can have an account can be invited, and that nobody joins without an invitation.
   - Got: `di@strasse.de` was invited, with no warning but that spelling in the list. That account was shown the invitation, accepted it and read the project. `di@straße.de` had none, and accepting got "That invitation is no longer open."
2. **Someone whose domain has an accent is locked out in Chromium.**
   - Input: `jo@müller.de` has an account in that spelling, and is on a team. I made it by calling `account/join`, as a browser that leaves the address alone would. In Chromium, Jo signs in with that address and the right password.
   - Right: Jo is signed in, as happens when the call is made directly, and for `josé@example.com` in Chromium.
   - Got: "Those details don't match an account." "Forgot your password?" says that a link is on its way if there's an account, and none is sent. "Create an account" makes a second, empty one, `jo@xn--mller-kva.de`. The lead can't invite that one: "They're already on the team."
3. **A half-typed entry moves to the next day when the page is reloaded.**
   - Input: on 1 March, Bo types 1 h and the note "Monday work" on a task's sheet, and leaves Day as it is, at 1 March. Sixteen hours later, on 2 March, he reloads the tab and presses Log time.
   - Right: it's logged for 1 March, as it is without the reload. NOTES.md says that the form "keeps that day once they've begun typing".
   - Got: the hours and the note came back, Day had become 2 March, and the entry was saved for 2 March.
4. **Renaming a task takes it from a worker who is off the team.**
   - Input: Bo has two tasks, and leaves the team. Ann edits only the title of one. Nobody takes either, and Bo is invited again and rejoins.
   - Right: both are his. NOTES.md says "If they rejoin first, it's theirs again."
   - Got: the renamed one is unassigned, and logging time on it gets "That isn't your task." The other is his again.

### For the owner to decide
I saw each of these. README.md or NOTES.md allows them, but they could hurt someone.
- **Should Finish tell whoever asked?** Bo asks, with 3 h held, and Ann presses Finish task. His request ends and his 3 h are unfunded for good, with no reason and no email. The ticket says that a finish isn't emailed, but to Bo this is the same as a drop. The server also lets her withdraw his request, to the same effect.
- **Should a worker be able to end another's request?** Bo leaves with 3 h held. Cy takes the task and withdraws the request, so Bo's time is unfunded though the lead never decided.
- **Should an email be dropped for good?** One that was waiting for the relay was never sent, because Bo's account was disabled for 15 minutes of the outage. An answer given while a mail setting is mistyped, such as `MAIL_FROM=Stop and Ask <a@example.com>`, is never emailed either. The lead isn't told of those, or of an email that the relay keeps refusing.
- **Should a worker be able to get round a ceiling?** At 10 h of 10, Bo took back 8 h and logged 8 h more, without asking. Yet the honest way is shut: at the ceiling, an hour that he has already worked can't be entered, even as held time.
- **Should anyone be able to replace a disabled lead?** Neither a teammate nor an admin can, so nobody can grant until the account is enabled.
- **Should there be a quota?** Bo accepted a stranger's invitation. In 16 s she gave him 33,600 tasks with the longest text, and his home screen's list of tasks then failed with 507 until he left her project. Likewise, a worker's 32,000 longest entries made the lead's timesheet fail. Nothing can delete either project.
- **Should the lead grant their own request?** They can, and only the history shows it.

## 2027-01-08, second review, of 0a51765
Three more bugs, and again none in the sum, the reserve or who may grant. The code hasn't changed since the review above, so I didn't repeat its cases.

### What I tried
All of it was on the built server, with the page in Chromium.
- **The store:** upgrading the data of three older releases, the first of them included; a write that the disk refuses; a journal that's cut short or has a wrong byte; and a second server on the same folder. Nothing was lost, and the server refused to start on the damaged or busy ones.
- **Accounts:** staff's invitations and ranks, an ADMIN_EMAIL that a member has, a reset link after disabling, a session that ends under an open sheet, Back after signing out, a call from another site, and nine pairs of spellings of an address.
- **The page:** the timesheet's filters, search, order and totals; both charts, on a phone too; markup and odd characters in names, titles and notes; far time zones; a task's link while signed out; plain http; and a change while an entry past the ceiling is being typed or sent.
- **Size:** with 2,000 tasks and 20,000 entries, the board, a sheet, the charts and the timesheet each opened in under 2 s.
- **Not tried:** out/backup and the Dockerfile, since `stet deploy` needs a tool that this copy of Stet lacks.

### Bugs, worst first
1. **A request that's typed with an entry past the ceiling is thrown away, and the entry is held with someone else's.**
   - Input: Bo has logged 8 h of 10. He types 5 h, with "The eaves" as what's left and 6 h as needed. Before he presses the button, Ann asks for 3 h on that task. He presses it a second or two later.
   - Right: NOTES.md says "It's refused, and what was typed stays, if meanwhile the entry has come to fit, or a request has been made or has ended."
   - Got: his two fields vanished, the offer and the button were reworded, and the press was accepted. His 3 h were held with Ann's request. His words and his 6 h were neither saved nor quoted, and no notice said so. Ann could then withdraw her request, which left his 3 h unfunded and needed no reason.
   - Likewise, if Ann lowers his 8 h to 5 h instead, the press logs 5 h and his request is lost. The task is then at its ceiling, with nothing asked for.
   - Likewise, Bo presses "Log 2 h and hold 3 h" under his own request for 5 h. While that's on its way, Ann declines it and asks for 3 h herself. It's accepted, and held with a request that he has never seen.
2. **An invitation never reaches someone who signs in with that very address.**
   - Input: `josé@example.com` has an account, with é as one character (U+00E9). The lead invites the same address with é as e and U+0301, as pasted text can have it. The two look alike, and signing in takes either.
   - Right: José is shown the invitation. NOTES.md says that invitations "wait on the home screen of whoever signs in with that address".
   - Got: the lead sees "josé@example.com, Not answered yet". José signs in, with just the characters that she entered, and has no invitation. Accepting by a direct call gets "That invitation is no longer open." It fails the other way round too: an account that joined as `trần@example.com` with combining accents doesn't get an invitation that's typed with U+1EA7.
3. **Two teammates can still look the same in the choice of a worker.**
   - Input: sam.hill@example.com is called "Sam", and sam.ortiz@example.com is called "Sam" and then a zero-width space (U+200B). Both are on the team, and the lead opens New task.
   - Right: each has their address beside it, as "Sam" and "sam " do. NOTES.md says that sharing a name "ignores capitals and spacing", and README.md that the lead can tell namesakes apart.
   - Got: "Sam" and "Sam", with no address, so a task may go to the wrong one. The server also takes names for different ones if they differ only by a soft hyphen (U+00AD) or by U+FE0F.

### For the owner to decide
I saw each of these. They may be meant, but they could hurt someone.
- **Should a new lead have to agree?** Bo accepted a stranger's invitation. She gave him 36,000 tasks with the longest text, made him the lead and left. His home screen then had only "Something went wrong." The review above mended that by leaving, but now he's told "Make someone else the lead before you leave", and nobody else is on the team. Any lead can leave someone with a project in that way.
- **Should the timesheet keep namesakes apart?** One Sam logged 56 h and the other 64 h. The Person filter has one "Sam", whose total is 120 h, and not even the lead can tell whose a row is. Two tasks with one title are added together too.
- **Should the timesheet have a filter for days?** Search is the only way to total one, and "Nov 11, 2026" also matched 21 November. So the total was 12 h, for a day that had 1 h.
- **Should more be held than the button said?** Bo pressed "Log 2 h and hold 1 h", and Ann's 1.5 h arrived first. So 0.5 h was logged, and 2.5 h was held, at the risk of going unfunded.
- **Should İ count as a capital i?** NOTES.md says that capitals don't matter in any script, but an invitation to `İpek@example.com` doesn't reach `ipek@example.com`. Signing in keeps those two apart as well, and each can have an account.
- **Should the lead be told that a worker is disabled?** Ann could give a task to Bo while his account was disabled. The card showed him as usual, and no other worker could take it.
