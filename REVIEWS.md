# Reviews

## 2027-01-08, of 894bf97
Four bugs, none of them in the hours or the emailed answers. I found no way to break the sum, overdraw the reserve or grant as a worker.

### What I tried
- **The built server, with a relay of my own:** odd and longest titles, reasons and addresses; the edges of hours and days; eight missing or malformed mail settings; a relay that's down, that takes 130 s to confirm, or that refuses one person's 40 emails while another's go; and 60 grants sent 20 at a time at a reserve that could pay 13, then a kill and two restarts. Just 13 were saved, and each was emailed once.
- **The page, in scenes:** a change while a confirmation is open, lost replies, double presses, Back, reloads, a form that goes away under its typing, and hours typed in four locales.
- **The page, in Chromium 156 on the built server:** joining, signing in, resetting a password and inviting.

### Bugs, worst first
1. **An invitation goes to another address, whose owner can join the project.**
   - Input: `di@straße.de` and `di@strasse.de` are two people's accounts, at two domains. In Chromium, the lead types `di@straße.de` on the Team tab and presses Invite.
   - Right: the first is invited, and the second sees nothing. NOTES.md says that any address that can have an account can be invited, and that nobody joins without an invitation.
   - Got: `di@strasse.de` was invited, with no warning but that spelling in the list. That account was shown the invitation, accepted it and read the project. `di@straße.de` had none, and accepting got "That invitation is no longer open."
2. **Someone whose domain has an accent is locked out in Chromium.**
   - Input: `jo@müller.de` has an account in that spelling, and is on a team. I made it by calling `account/join`, as a browser that leaves the address alone would. In Chromium, Jo signs in with that address and the right password.
   - Right: Jo is signed in, as happens when the call is made directly, and for `josé@example.com` in Chromium.
   - Got: "Those details don't match an account." "Forgot your password?" says that a link is on its way if there's an account, and none is sent. "Create an account" makes a second, empty one, `jo@xn--mller-kva.de`. The lead can't invite that one: "They're already on the team."
3. **A half-typed entry moves to the next day when the page is reloaded.**
   - Input: on 1 March, Bo types 1 h and the note "Monday work" on a task's sheet, and leaves Day as it is, at 1 March. Sixteen hours later, on 2 March, he reloads the tab and presses Log time.
   - Right: it's logged for 1 March, as it is without the reload. NOTES.md says that the form "keeps that day once they've begun typing".
   - Got: the hours and the note came back, Day had become 2 March, and the entry was saved for 2 March.
4. **Renaming a task takes it from a worker who is off the team.**
   - Input: Bo has two tasks, and leaves the team. Ann edits only the title of one. Nobody takes either, and Bo is invited again and rejoins.
   - Right: both are his. NOTES.md says "If they rejoin first, it's theirs again."
   - Got: the renamed one is unassigned, and logging time on it gets "That isn't your task." The other is his again.

### For the owner to decide
I saw each of these. README.md or NOTES.md allows them, but they could hurt someone.
- **Should Finish tell whoever asked?** Bo asks, with 3 h held, and Ann presses Finish task. His request ends and his 3 h are unfunded for good, with no reason and no email. The ticket says that a finish isn't emailed, but to Bo this is the same as a drop. The server also lets her withdraw his request, to the same effect.
- **Should a worker be able to end another's request?** Bo leaves with 3 h held. Cy takes the task and withdraws the request, so Bo's time is unfunded though the lead never decided.
- **Should an email be dropped for good?** One that was waiting for the relay was never sent, because Bo's account was disabled for 15 minutes of the outage. An answer given while a mail setting is mistyped, such as `MAIL_FROM=Stop and Ask <a@example.com>`, is never emailed either. The lead isn't told of those, or of an email that the relay keeps refusing.
- **Should a worker be able to get round a ceiling?** At 10 h of 10, Bo took back 8 h and logged 8 h more, without asking. Yet the honest way is shut: at the ceiling, an hour that he has already worked can't be entered, even as held time.
- **Should anyone be able to replace a disabled lead?** Neither a teammate nor an admin can, so nobody can grant until the account is enabled.
- **Should there be a quota?** Bo accepted a stranger's invitation. In 16 s she gave him 33,600 tasks with the longest text, and his home screen's list of tasks then failed with 507 until he left her project. Likewise, a worker's 32,000 longest entries made the lead's timesheet fail. Nothing can delete either project.
- **Should the lead grant their own request?** They can, and only the history shows it.
