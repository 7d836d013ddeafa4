# Reviews

## 2027-01-08, at f97cd7a
No vote was lost or miscounted, and nobody saw or changed what wasn't theirs. There are three bugs, of which only the first stops anyone's work.

### Bugs, worst first
**1. An author can keep staff from declining their idea, even without changing it.**
- Input: Bo posts "Spam", and nobody else backs it. An admin opens it and presses Declined. Bo presses Edit and then Save, with the same words. The admin presses "Mark as declined".
- Right answer: it's declined. NOTES.md refuses a decision if the idea has changed since the person saw it, and nothing in it has. One customer shouldn't be able to hold up the staff.
- What it did: "That wasn't saved, because this has changed since you opened it." After one such save, that costs a second press. But with Bo repeating `ideas/reword` every 0.2 s, with `was` and `now` the same, 60 saves were accepted, all six presses were refused, and the idea stayed open.
- With a new title in each save, three presses to decline were refused, and so were three tries to reword it, though NOTES.md says that staff always can. Staff can still disable Bo, but the refusal doesn't say who is changing the idea.

**2. At an allowance of 0, Vote asks for something that can't be done.** The last change's note mentioned this too.
- Input: staff set everyone's allowance to 0. A new customer votes for an idea.
- Right answer: a refusal that's true for someone who has no votes at all.
- What it did: "You have no spare votes. Take one back from another idea first." They have none to take back.

**3. A mail that the relay refuses can be tried again, though README.md says that it isn't.**
- Input: the relay answers the end of an update mail with `554 5.7.1 Message rejected as spam`.
- Right answer: by README.md, "If the relay refuses the address or the message, it isn't tried again." Trying again may be the better rule, but the two should agree.
- What it did: it sent the mail four times, five minutes apart, and was still doing so when the trial ended. An address that was refused with `550 5.1.1` was tried just once.

### For the owner to decide
README.md or NOTES.md allows each of these, but each could hurt someone. All were tried.
- **Lowering everyone's allowance leaves the heaviest voters ahead for good.** This is the open question in NOTES.md. A customer had all 10 votes placed, and staff saved 0. Their idea was then finished, so they had 10 spare, and put all 10 on another idea, while a new customer had none. Should such an allowance fall as the votes come back?
- **One message that the relay won't take holds up that person's later mail.** The relay refused any mail with a certain link, which was in the staff's message about one idea. A harmless update about another idea was put in the same mail, and was refused with it. README.md says that a refused mail's unread updates go in the next one too. Should they be left out?
- **A short outage can cost an update its mail.** The relay went down, and an update was made. A second came 71½ hours later, and the relay was back 90 minutes after that. Neither was mailed in the next three days, since the second had joined a mail that was about to be given up. Should a new update start the three days again?
- **An author can turn an idea into another after others have commented on it or followed it.** Someone followed "Dark theme", and wrote "Yes please, I need this". Its author then reworded it to "Raise prices". Should another person's comment lock the words, as a vote does?

### What was tried, and held
Most of this was on the built server, with Chromium. The lost replies, the late vote, the clock and the long outage were scenes.
- Everyone's allowance: odd numbers, Cancel and reopening, a colleague's save while the dialog is open, and a lost reply followed by an allowance set by hand, with and without a restart.
- A late vote across a chain of merges, then undos, a finish and another merge. Repeated presses on Vote, on taking a vote back and on Keep apart. A colleague's change while a merge, an undo, a status or a rewording is being confirmed.
- Disabling someone whose row leaves the page as they move their votes. Two admins demoting each other at once, 100 times. Joining with an invited address. A restart with a customer's address as ADMIN_EMAIL. Staff's calls from a customer, a visitor's call, and ids and pages that don't exist.
- Mail through an SMTP relay on this machine, with a kill during the wait. Thirty full mailboxes and five bad addresses didn't delay the rest. An update that was read while the relay was slow was left out. "Mark all as read" held after the clock was set back.
- 3,000 ideas at the greatest length, in Korean, Russian and accented letters, with 999 of them merged into two. No timed call took over 0.2 s. Searches with accents, curly apostrophes and Japanese. A search takes punctuation literally, so `"dark mode"` with its quotes doesn't find Dark mode, and half-width katakana doesn't find full-width.
- The longest unbroken titles and messages on a screen that's 360 pixels wide, and where Follow is, at widths from 360 to 1,280.
