# Feature Request Board

Product teams get the same request in a dozen wordings. On this board, customers post ideas and spread a small allowance of votes among them. Staff merge the duplicates, undo mistaken merges, and mark ideas as planned, finished or declined. Votes follow their ideas through all of that, so the ranking shows what's wanted most.

Each customer has a page that says what became of everything they backed. People who follow an idea get an update, and a mail, when staff decide about it. SPEC.md is the owner's brief, and NOTES.md has the rules.

## Try it
You need Stet, and Node 22.15 or later. Start the server from this folder. It saves in data/, and the figures below are for an empty board.

    ADMIN_EMAIL=you@example.com ADMIN_PASSWORD=a-long-password stet run --watch

1. **Join.** Once the terminal says "Open http://127.0.0.1:8081", go there and press "Create an account". Enter `ann@example.com`, `Ann` and `a-long-password`, and press Join. The terminal prints the mail with her code. Enter that, and press Join again. The top of the page says "10 spare".
2. **Post and vote.** Press "Post an idea", and post `Dark mode`, leaving "Put one of my votes on it" ticked. Press + twice on its page. Go back to the board, post `Night theme` in the same way, and press + once. The board now has Dark mode with 3 votes and Night theme with 2, and Ann has 5 spare.
3. **Merge.** In a private window, sign in as `you@example.com` with `a-long-password`. Open Dark mode, press "Merge with a duplicate", and pick Night theme. The dialog says "The combined idea will have 5 votes, and will be open." Press "Merge ideas". The board has just Dark mode, with 5 votes, and Ann still has 5 spare.
4. **Undo.** As the admin, go to Merges and press "Undo merge". The dialog says "It will leave with 2 votes." Press "Separate it", and the board has 3 and 2 again.
5. **Finish.** Open Dark mode from the board, and press Finished. The dialog says "Its 3 votes will be given back." Press "Mark as finished". Ann's "My votes" shows 8 spare and 2 placed, of an allowance of 10. She has three updates, and the newest says "Dark mode was marked as finished. You got 3 votes back."

## Running a board
Anyone can join as a customer. To let people in by invitation only, edit share/joining.stet. On the People screen, staff invite customers, set allowances and disable accounts. Admins also give roles there, and can demote or disable each other.

**After you demote or disable someone, look over People.** The invitations that they sent and that nobody has accepted are withdrawn for you. But accepted accounts stay, and so do invitations in older data, whose sender isn't known.

**The board can't tell when two addresses are one person,** so ann+2@example.com gets an allowance and a posting limit of its own. If a total looks rigged, staff can see who is under the idea's Backers, and look up their addresses on the People screen. Disabling an account there takes all its votes off the board. That person can still join with another address, unless the board is by invitation only.

Mail about updates is sent in the background, and whatever is waiting survives a restart.
- **If the relay is down, a mail is tried for three days** from its first failure, at most ten minutes apart.
- **If the relay refuses a mail, its reply decides.** A code for a bad address or message, such as 550 or 552, ends the tries at once. After any other, such as `554 5.7.1` for spam, the mail is tried every five minutes for three days.
- A mail that's given up is logged, and its updates that are still unread go in that person's next mail.
- **A mail can come twice** if the relay takes it but its confirmation is lost, or the server stops before it has saved that, or a backup is restored. A second copy with the same updates has the same Message-ID, so many mailboxes hide it.
- **With no mail set up,** people still get their updates on the screen. Whatever is still unread is mailed once the server starts with the settings, in one mail to each person.
- A mail that the relay already has can't be called back, so one may arrive just after its reader has turned mail off.

## What's proved, and what's only tested
Run `stet prove --thorough`, and then `stet test --thorough --scripts`. A few of the tests need Chromium.

### The promises in SPEC.md
- **It's proved that a customer's placed and spare votes always add up to their allowance,** and that moving votes never changes an allowance.
- **It's proved that finished ideas give their votes back,** as declined ones do. Every vote on every part returns to its owner, and no other vote is touched.
- **It's proved that undoing a merge returns votes to their original ideas.** A vote never changes its idea, and any merge can be undone. The idea leaves with its total, and whatever it was inside loses just that.
- **It's proved that a vote for an idea since merged counts toward the combined idea.** It adds one to the idea that was pressed and to each idea that contains it, and to no other.
- **It's proved that the ranking goes by combined votes,** counts each vote once, and has just the open and planned ideas that aren't merged. What each of the board's tabs is then sent is only tested.
- **Each customer's page is only tested,** against a plain model, over generated histories.

### The rest, by subject
**Votes and allowances.** It's proved that a vote is accepted exactly when the customer has one spare and the combined idea is open or planned. Only you can place your votes, and they only come off if you take them back, their idea is closed or your account is disabled. Disabling takes them all. Only staff set an allowance, and that moves no placed vote. It's only tested that a newcomer gets the saved allowance, and that a closed idea's returned count matches its Backers.

**Decisions.** It's proved that only staff merge, undo or set a status, and that a merge is accepted exactly when its two ideas are different, unmerged, and open or planned. No idea ends up inside itself or is deleted, and no saved line of the history is changed. Refusing a decision from an old screen, and suggesting duplicates, are only tested.

**Posting and rewording.** It's proved that nobody posts in another's name, and that no customer changes another's idea or removes their comment. No customer rewords an idea that someone else has backed or that staff have reworded, or does so more than five times. Saving the same words changes nothing. The other locks on rewording, the limits on posting, and which titles and names count as readable are only tested.

**Updates and mail.** It's proved that a decision saves one update for each person who's due one and for nobody else, with exactly the votes that they got back. Only you can press Follow or Unfollow, mark an update as read or turn off mail in your name. An update stops waiting for mail once it's read, or mail is turned off, or its reader is disabled. What an update or a mail says, and that the mail is sent, are only tested.

**Accounts and privacy.** It's proved that demoting or disabling someone withdraws each unaccepted invitation that's recorded as theirs, and no other, and that only staff write or open a team note. Recording an invitation's sender, and ending its link, are only tested. So are joining, signing in, who may change an account, and that no customer learns of a note or of another's votes, address or updates.

**Everything that the page shows is only tested,** and so are searches, which items are on each page, races, lost replies and crashes. So is keeping anyone's text from reordering the words around it, which in a mail relies on the reader's program knowing Unicode's isolates.

### What the proofs leave out
The rules in src/rules.stet are checked on every save, and those that are proved hold for every change, whichever request makes it. The other claims are each about the one function that does the job. That a request reaches that function, with the right idea, is only tested, and "accepted" above takes it that the person's screen was up to date. That an account is really disabled before its votes come off, and really gone once its invitation is withdrawn, is checked on each call.

The proofs take each person's account and role as given, and trust Stet's store. None rules out a panic, or a call that never ends. Nor do they cover what an older build saved, though a new build checks as it starts that votes add up, that no idea is inside itself, and that no closed idea holds votes.

test/large_board.py runs 3,000 ideas, 2,000 customers and 100 followers through the built server, and slow/many_followers.sh does the same with 2,000 followers.

## Known limits
These faults are known, and haven't been fixed.
- A mail that the relay rejects as spam can be sent again and again for three days, as described above.
- A title, a name or a comment with many stacked accents is drawn over the rows above it.
- If a colleague merges or closes the other idea while the merge dialog is open, the preview can count votes twice, or count returned ones. The merge itself is refused.
- A Hebrew comment with English words in it has its phrases laid out from left to right, in the wrong order.
- After staff undo a merge on the combined idea's page, their next change of status there is refused once, as if someone else had changed the idea.

The owner hasn't settled these seven questions.
1. If the relay won't take one update's message, that person's later mail is refused with it, for as long as the update is unread. Should it be left out?
2. A new update can join a mail that's about to be given up, so a short outage can cost it its mail. Should it start the three days again?
3. An author can turn an idea into another after others have commented on it or followed it. Should a comment lock the words, as a vote does?
4. A customer can join as "Admin", nobody can change a name, and only comments have a Staff badge. Should staff be able to rename someone, and should their ideas have the badge?
5. An idea's history shows today's titles, so rewording one idea can change what another's history says. Should it show them as they were, as an update does?
6. A click outside the status dialog throws away the message to customers. Should it be kept?
7. Duplicates aren't suggested in languages that have no spaces, such as Chinese, Japanese and Thai. Does the board need those?

## How it works
A vote is always saved under the idea that it was placed on. A merge only points one idea at another, and totals are added up along those pointers. So a late vote needs no special handling, and an undo has nothing to put back.

A wallet is only saved once someone votes or is given an allowance of their own. Everyone else has the board's starting allowance, so setting everyone's changes that number and the saved wallets, in one change, and joining saves no wallet.

People follow what they posted or ever backed, so only a press on Follow or Unfollow is saved. A decision saves its updates in the same change as itself. Each is a small row that points at the decision's line in the history, which keeps the titles as they were.

Start with src/rows.stet and src/state.stet, and then that module's parts: ledger (votes), merging, posting (its limits), following, telling (a decision's path, and its updates), outbox (their mail), access and rules. Most other files in src/ export what the screens in site/src/ call. src/nesting.stet defines the words that the claims use, such as an idea's parts and its total. AGENTS.md says how to make a change.

## Stet's page parts
The page uses the starter's look, data_table and its pagination, icons, avatar, and the dialog, toasts, tabs, menus, tooltips, combobox and relative_time widgets. In a sentence, it says "just now" in place of that last one's "now". The search for a duplicate puts the combobox's list under a search field of its own, since Stet would take what's typed in the widget's field for unsaved text. The page leaves out three parts that might seem to fit:
- data_table for the board, which is a ranked list of cards with no columns to sort, or for Updates, which is a list of sentences.
- tree_view for a combined idea's parts, which have nothing to fold or select, and whose Undo buttons should always show.
- sortable, since votes decide the order.

## Putting it online
Stet's pages are experimental, and `stet doc KNOWN.pages` lists their known bugs.

For a hosting service, run `stet release --verify --target x86_64-linux-gnu` and then `stet deploy docker`, which adds a Dockerfile and out/backup. Ship everything in out/, and give it these settings. `stet doc DEPLOY BACKUPS` has the rest.
- HOST=0.0.0.0 serves other machines, and PORT is 8080 by default. HOSTS lists the names that people call it by, separated by commas, such as notes.example.com or a router's nas.lan or nas.fritz.box. The server refuses any other, apart from an address or a local name such as localhost.
- STET_BEHIND_PROXY=https says that a proxy in front of it handles TLS. With no proxy, as on a local network, set it to `none`. Passwords and cookies then travel unencrypted.
- DATA is the folder that it saves in, which has to be on a disk that lasts. After the first start, set DATA_THERE=1, so that it won't start empty if that disk is missing. Back it up with `out/backup --from FOLDER --to NEW_FOLDER`, and never with cp.
- ADMIN_EMAIL and ADMIN_PASSWORD add an admin. Use an address that's yours, since its mail can reset the password. If no admin can sign in, a new address adds another.
- SMTP is the mail relay's HOST:PORT, and SMTP_LOGIN is user:password@HOST if it needs a login. MAIL_FROM is the sender's address, and SITE_URL is where a mail's links lead.
