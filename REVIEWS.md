# Reviews
Bugs 1, 2, 4 and 5 have since been fixed, apart from the order of phrases within a Hebrew comment. The owner has settled the questions on a removed admin's invitations and on lowering everyone's allowance, as NOTES.md says. The rest still stand.

## 2027-01-08, at f97cd7a
No vote was lost or miscounted, and nobody saw or changed what wasn't theirs. There are three bugs, of which only the first stops anyone's work.

### Bugs, worst first
**1. An author can keep staff from declining their idea, even without changing it.**
- Input: Bo posts "Spam", and nobody else backs it. An admin opens it and presses Declined. Bo presses Edit and then Save, with the same words. The admin presses "Mark as declined".
- Right answer: it's declined. NOTES.md refuses a decision if the idea has changed since the person saw it, and nothing in it has. One customer shouldn't be able to hold up the staff.
- What it did: "That wasn't saved, because this has changed since you opened it." After one such save, that costs a second press. But with Bo repeating `ideas/reword` every 0.2 s, with `was` and `now` the same, 60 saves were accepted, all six presses were refused, and the idea stayed open.
- With a new title in each save, three presses to decline were refused, and so were three tries to reword it, though NOTES.md says that staff always can. Staff can still disable Bo, but the refusal doesn't say who is changing the idea.

**2. At an allowance of 0, Vote asks for something that can't be done.** The last change's note mentioned this too.
- Input: staff set everyone's allowance to 0. A new customer votes for an idea.
- Right answer: a refusal that's true for someone who has no votes at all.
- What it did: "You have no spare votes. Take one back from another idea first." They have none to take back.

**3. A mail that the relay refuses can be tried again, though README.md says that it isn't.**
- Input: the relay answers the end of an update mail with `554 5.7.1 Message rejected as spam`.
- Right answer: by README.md, "If the relay refuses the address or the message, it isn't tried again." Trying again may be the better rule, but the two should agree.
- What it did: it sent the mail four times, five minutes apart, and was still doing so when the trial ended. An address that was refused with `550 5.1.1` was tried just once.

### For the owner to decide
README.md or NOTES.md allows each of these, but each could hurt someone. All were tried.
- **Lowering everyone's allowance leaves the heaviest voters ahead for good.** This is the open question in NOTES.md. A customer had all 10 votes placed, and staff saved 0. Their idea was then finished, so they had 10 spare, and put all 10 on another idea, while a new customer had none. Should such an allowance fall as the votes come back?
- **One message that the relay won't take holds up that person's later mail.** The relay refused any mail with a certain link, which was in the staff's message about one idea. A harmless update about another idea was put in the same mail, and was refused with it. README.md says that a refused mail's unread updates go in the next one too. Should they be left out?
- **A short outage can cost an update its mail.** The relay went down, and an update was made. A second came 71½ hours later, and the relay was back 90 minutes after that. Neither was mailed in the next three days, since the second had joined a mail that was about to be given up. Should a new update start the three days again?
- **An author can turn an idea into another after others have commented on it or followed it.** Someone followed "Dark theme", and wrote "Yes please, I need this". Its author then reworded it to "Raise prices". Should another person's comment lock the words, as a vote does?

### What was tried, and held
Most of this was on the built server, with Chromium. The lost replies, the late vote, the clock and the long outage were scenes.
- Everyone's allowance: odd numbers, Cancel and reopening, a colleague's save while the dialog is open, and a lost reply followed by an allowance set by hand, with and without a restart.
- A late vote across a chain of merges, then undos, a finish and another merge. Repeated presses on Vote, on taking a vote back and on Keep apart. A colleague's change while a merge, an undo, a status or a rewording is being confirmed.
- Disabling someone whose row leaves the page as they move their votes. Two admins demoting each other at once, 100 times. Joining with an invited address. A restart with a customer's address as ADMIN_EMAIL. Staff's calls from a customer, a visitor's call, and ids and pages that don't exist.
- Mail through an SMTP relay on this machine, with a kill during the wait. Thirty full mailboxes and five bad addresses didn't delay the rest. An update that was read while the relay was slow was left out. "Mark all as read" held after the clock was set back.
- 3,000 ideas at the greatest length, in Korean, Russian and accented letters, with 999 of them merged into two. No timed call took over 0.2 s. Searches with accents, curly apostrophes and Japanese. A search takes punctuation literally, so `"dark mode"` with its quotes doesn't find Dark mode, and half-width katakana doesn't find full-width.
- The longest unbroken titles and messages on a screen that's 360 pixels wide, and where Follow is, at widths from 360 to 1,280.

## 2027-01-08, a second look, at 12ab484
This looked where the first review didn't: accounts and invitations, upgrades, damaged data, unsent typing, and text in other scripts. Again no saved vote was miscounted, and nobody saw or changed what wasn't theirs. There are four bugs, all in what the page shows. The code hasn't changed, so the three above still stand.

### Bugs, worst first
**4. Searching for a duplicate and clicking it gives a false warning of unsaved text.**
- Input: with "Dark mode" and "Night theme" on the board, staff open Dark mode and press "Merge with a duplicate". They type `night`, click Night theme, and press "Merge ideas". Nobody else does anything.
- Right answer: the preview, and then "Merged", with no warning. The search did its job, and there was nothing to save.
- What it did: at the click, it said "This page has changed, and your text may not have been saved. You had typed: “night”". The merge worked, but the warning was still on the combined idea's page 30 seconds later. It came each time that a search's result was clicked, but not when it was picked with Enter.

**5. Right-to-left text scrambles the words around it, and one hidden character can reverse them.**
- Input: Bo posts "Export to CSV" followed by U+202E, which looks like any other title. Ann puts 12 votes on it, and staff finish it.
- Right answer: her update reads "Export to CSV was marked as finished. You got 12 votes back." NOTES.md lets a title have direction marks, but one customer's title shouldn't change how the board's own words and figures read.
- What it did: it showed "Export to CSV.kcab setov 21 tog uoY .dehsinif sa dekram saw".
- Ordinary Hebrew is enough for a milder form. Under an idea by דני כהן, the byline reads from the left as "1 ·", the name, and "minute ago". On Merges, a Hebrew title stands between "3" and "votes". A Hebrew comment with "iOS" and "Android" in it has its phrases laid out from left to right, in the wrong order.

**6. One customer's text can be drawn over other people's ideas.**
- Input: a title of "Z" and then U+0301 U+0302 U+0303 U+0308, 24 times over, on the last row of the board.
- Right answer: it's refused, or stays in its own row. One customer shouldn't be able to spoil what others wrote.
- What it did: a column of accents ran up through the four rows above, over the first letters of their titles and authors. A comment with 1,500 accents ran to the top of the page. A name does it too, even once its account is disabled, and staff can't change a name.

**7. The merge preview can count the same votes twice.**
- Input: Alpha has 1 vote, and Beta has 2. Sam opens Alpha's merge dialog, and picks Beta. A colleague then merges Beta into Alpha.
- Right answer: it says that Beta is already merged, or at least no total above 3. NOTES.md says that each vote counts once.
- What it did: it changed to "The combined idea will have 5 votes", and still offered the merge. If the colleague finishes Beta instead, it counts the returned votes, and says that the combined idea "will be finished". The 5-vote merge was refused when it was pressed, so only the preview is wrong.

### For the owner to decide
Nothing rules these out, but each could hurt someone. All were tried.
- **An admin who has been removed can come back by their own invitation.** Eve, an admin, invited her second address as an admin. The first admin then demoted and disabled her. Her link still worked, and she used the new account to disable the first admin. Should someone's open invitations end when they lose their role?
- **A name can be anything readable, and nobody can change it.** A customer joined as "Admin", and posted "Prices double next month". Its byline was just like the real admin's, since only comments have a Staff badge. The name stayed after the account was disabled and the idea declined. Should staff be able to rename someone, and should their ideas have the badge?
- **A customer can change what another idea's history says.** Staff merged Bo's "Night theme" into Ann's "Dark mode", and undid that. Bo, who had no backers, then reworded his. Dark mode's history now says "Admin merged Raise prices into this idea". NOTES.md says that history is never rewritten, though the line links to the right idea. Should it show titles as they were, as an update does?
- **A click outside the status dialog throws away the message to customers.** There's no question or notice, and the box is empty when the dialog is opened again. Should it be kept?
- **Duplicates aren't suggested in languages that have no spaces.** With 夜间模式 on the board, typing the title 请增加夜间模式 gave "Nothing like that so far". Staff weren't shown ダークモード with ダークモード対応, and Thai was missed too. Korean and Hindi worked, and so did a search in Chinese. Does the board need those languages?

### What was tried, and held
All of this was on the built server, with Chromium for the screens.
- Upgrades from data that three earlier builds wrote (1203040, bbfe9ed and dad1efa), each with about 220 random changes, a kill and a tab left open. Only the first build's returned counts changed, to follow today's rule in NOTES.md. Each old build then refused the newer data, and left it whole.
- Twelve kills during votes, merges and undos. Two servers on one folder, a missing folder with DATA_THERE, a linked folder, and a folder replaced while in use. A journal that was cut short, altered or missing was refused. But with state.end gone as well, as a broken copy might leave it, a journal that was cut short started with 68 of 200 ideas and no warning.
- Staff re-inviting or withdrawing an invited admin. Links that were used, withdrawn, or older than a disabling or a new password. Joining with a taken address, a wrong code and a second code. A vote sent by a page on another port.
- Invitations, codes and update mail through an SMTP relay on this machine, to addresses with accents, Chinese, capitals and an apostrophe.
- Demoting staff who have team notes and People open. Two people on one browser, with an unsent note. Unsent text through a link and Back, a colleague's merge, a slow save and a 101st comment. Votes while offline, ten tabs at once, and odd page addresses.
- Voting, and setting an allowance, with 3,000 ideas, 2,000 customers, seven open screens and a stream of other votes. A vote showed within 0.1 s.

Backups weren't tried, since `stet deploy docker`, which makes out/backup, needs a tool that this toolchain lacks.
