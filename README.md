# Feature Request Board

Customers post ideas, and spread a small allowance of votes among them. Staff merge duplicates, undo mistaken merges, and mark ideas as planned, finished or declined. Votes follow their ideas through all of it, and each customer has a page that says what became of everything they backed. People who follow an idea get an update, and a mail, when staff decide about it. NOTES.md has the rules.

    ADMIN_EMAIL=you@example.com ADMIN_PASSWORD=a-long-password stet run --watch

Then open http://127.0.0.1:8081. That needs Node 22.15 or later. Anyone can join as a customer, with a mailed code, which `stet run` prints. To let people in by invitation only, edit share/joining.stet. Admins give roles on the People screen, and can demote or disable each other.

**After you demote or disable someone, look over People.** The invitations that they sent and that nobody has accepted are withdrawn for you. But accepted accounts stay, and so do invitations in older data, whose sender isn't known.

**The board can't tell when two addresses are one person,** so ann+2@example.com gets an allowance and a posting limit of its own. If a total looks rigged, staff can see who is under the idea's Backers, and look up their addresses on the People screen. Disabling an account there takes all its votes off the board. That person can still join with another address, unless the board is by invitation only.

## How it works
A vote is always saved under the idea that it was placed on. A merge only points one idea at another, and totals are added up along those pointers. So a late vote needs no special handling, and an undo has nothing to put back.

A wallet is only saved once someone votes or is given an allowance of their own. Everyone else has the board's starting allowance, so setting everyone's changes that number and the saved wallets, in one change, and joining saves no wallet.

People follow what they posted or ever backed, so only a press on Follow or Unfollow is saved. A decision saves its updates in the same change as itself. Each is a small row that points at the decision's line in the history, which keeps the titles as they were.

Start with src/rows.stet and src/state.stet, and then that module's parts: ledger (votes), merging, posting (its limits), following, telling (updates), outbox (their mail), access and rules. Most other files in src/ export what the screens in site/src/ call. src/nesting.stet defines the words that the claims use, such as an idea's parts and its total.

## Mail about updates
A decision only saves rows, and the mail is sent in the background. Waits and waiting mail survive a restart.
- **If the relay is down, a mail is tried for three days** from its first failure, at most ten minutes apart. If the relay refuses the address or the message, it isn't tried again. Either way that's logged, and its updates that are still unread go in that person's next mail.
- **A mail can come twice** if the relay takes it but its confirmation is lost, or the server stops before it has saved that, or a backup is restored. A second copy with the same updates has the same Message-ID, so many mailboxes hide it.
- **With no mail set up,** people still get their updates on the screen. Whatever is still unread is mailed once the server starts with the settings, in one mail to each person.
- A mail that the relay already has can't be called back, so one may arrive just after its reader has turned mail off.

## What's proved, and what's tested
Run `stet prove --thorough`, and then `stet test --thorough --scripts`. A few of the tests need Chromium.

**Proved for every change that the server saves** (src/rules.stet):
- A customer's placed and spare votes add up to their allowance. The count that's kept for each idea matches the votes placed on that very idea.
- Placing votes, taking them back and refunding them change no allowance, so each vote that leaves an idea is spare again.
- A vote never changes its owner or its idea. Only its customer can place it, and staff can't place any.
- Merging and undoing move no votes. A merge only goes into an idea that's open or planned, and isn't merged itself.
- No idea ends up inside itself.
- No vote is left on a finished or declined idea, or on anything that's merged into one. While a combined idea is open or planned, only you can take your votes off it, unless your account is disabled. That it really is disabled isn't proved, but is checked on each call.
- Only staff merge, undo, set a status, set one allowance or everyone's, or write team notes.
- Once staff have changed an idea's title or details, no customer can. Saving the same words doesn't set that lock.
- A customer changes an idea's words at most five times, not counting any in older data. Nothing else that they do changes its revision, its status or its merges. That those are all that can put a decision out of date is only tested.
- An invitation's sender is only ever recorded as whoever on the staff is making the change. That sending one records it is only tested.
- No new or changed title or name is saved unless it counts as readable. Which texts do (src/legibility.stet) is only tested.
- A removed comment leaves a lasting record of who posted it, and when.
- Nobody posts or comments in another's name, and no customer changes another's idea or removes their comment. No idea is deleted, and no line of the history is changed.
- Only you can save a Follow or an Unfollow of yours, mark your updates as read, or turn your mail off or on.
- An update is only made with a new decision, and never for whoever decided or for a disabled account. It records exactly how many votes that decision gave back to its reader. It's never removed, and only changes by being read.
- An update only starts waiting for mail as it's made, and only if its reader's mail is on. It stops waiting when it's read, and never starts again. A wait is set to end in ten minutes, and is never put off. That a mail is then sent is only tested.

Each of those is also checked on every save. The proofs don't cover what an older build saved. As the server starts, it checks that those votes add up, that no idea is inside itself, and that no closed idea holds votes. NOTES.md says where older data follows other rules.

**Proved for the one function that does it.** That each request reaches the right function, with the right idea, is only tested. So is the check that comes first, which refuses a merge, an undo, a status or an allowance if what the person saw is out of date. "Accepted" below takes it that this check has passed.
- An idea's parts are exactly the ideas whose merges lead to it, and it belongs to just one combined idea. Its total counts each part's votes once, and that's the figure on its card while it's open or planned.
- A vote is accepted exactly when the customer has one spare, and the combined idea is open or planned. It uses one spare vote, and adds one to the idea that was pressed and to each idea that contains it, and to no other total.
- A vote can be taken back exactly when the customer has one in that combined idea, and that frees one. It comes from the idea that was pressed, or else from the part that they backed most recently.
- A merge is accepted exactly when its two ideas are different, unmerged, and open or planned. It adds one's total to the other's, and changes no other total.
- An undo is accepted for any merged idea. That idea keeps its total and its own status. Whatever it was inside loses just that total, and no other total changes.
- A status is accepted exactly when the idea exists, isn't merged and doesn't have it already. Finishing or declining an open or planned idea gives back every vote on all its parts, and records each backer's votes as returned. No change of status touches any other vote.
- Disabling an account leaves it with no votes placed, and none of its updates waiting for mail. It records how many votes came off each idea, but doesn't count them as returned. It changes no allowance, no earlier refund and nobody else's votes. Only one request can disable an account, and it's proved to do all that.
- Lowering someone's role, or disabling them, withdraws each unaccepted invitation that's recorded as theirs, and no other. Raising a role or enabling an account withdraws none. That its account is then gone isn't proved, but is checked on each call, and that its link stops working is only tested.
- Saving an idea's words unchanged changes nothing, whoever does it. Saving other words raises its revision.
- One customer's allowance is accepted exactly when it covers what's placed, and then changes only that customer's allowance and spare votes.
- Setting everyone's allowance gives that number to every account, except that anyone who has placed more gets just what they've placed. It moves no placed vote, leaves nobody more spare than the number, and makes no update or mail.
- The ranking has every open or planned idea that isn't merged, and no others, by their combined totals. A rank is the place of the first idea with that many votes.
- No customer is allowed to reword an idea if someone else has backed any part of it. A request to reword is proved to check that first, for the same idea.
- An idea's page is sent at most 100 comments, and a search has a limit on its words. Which comments and words are kept, and that the limit is 50, are only tested.
- A change of status, a merge or an undo saves one decision, with one unread update for each person who's due one, and adds or changes no other. Those are the followers of the idea and its parts, and for a closing, whoever has votes on them, apart from whoever decided and disabled accounts.
- After a vote or Follow, you follow the idea that you pressed. Unfollow ends your follow on every part of the combined idea, and on no other idea.
- "Mark all as read" touches no update that's later than the one that it names. That the page names the right one, and that the rest are marked, are only tested.
- Turning mail off leaves none of your updates waiting for mail.
- Only one function can open a team note, and it can only be called for someone on the staff. That a note's text never reaches a customer is only tested.

No proof rules out a panic, or a call that never ends.

**Only tested:**
- Joining, signing in, and who may invite someone, disable them or give them a role (src/account.tests and src/people.tests). The proofs above take each person's account and role as given.
- What's sent for the board's tabs, an idea's page and My votes, and which pairs are suggested after an undo. src/ledger.tests compares those with a plain model, over generated histories.
- That a closed idea's count of returned votes matches its Backers. Both add up the same refunds, but neither sum is proved.
- That whoever joins or is invited starts with the saved allowance, even after a restart, and the counts in the dialog that sets it (src/allowances.tests).
- The limits on posting. They're also checked on every save, but by the same counts that the exports use. src/posting.tests compares those with a plain list of posts.
- Races, such as a vote that's sent as its account is disabled. src/races.tests sends generated calls at the same time, and expects what the model gives for some order of them.
- That customers can't learn who backed what, who was refunded, another's allowance or address, or that there's a team note, or what another follows or has read (src/access.tests).
- What an update and its mail say, the dialogs' counts, who a mail goes to and when, and its retries (src/updates.tests and src/update_mail.tests). The model also says which updates each person should have, and what they follow.
- Who an invitation belongs to, and the count of those withdrawn. src/invitations.tests compares them with a plain list over generated histories, and races invitations with their sender's removal.
- That nobody's text reorders the words around it. src/direction.tests tries each kind of character in the screens, dialogs, refusals and mail, against a small model of Unicode's isolates. In a mail, that relies on the reader's program knowing those.
- What Vote tells someone who has none spare, which the model also says, and that no search warns of unsaved text.
- Decisions from old screens, the rest of when an author may reword, paging, search, suggested duplicates, lost replies, crashes, and all that the page shows.

test/large_board.py runs 3,000 ideas, 2,000 comments, a very long search, the limits on posting, decisions with 100 followers, the limit on rewording, a disabling, a new allowance for 2,000 customers and the withdrawal of 2,000 invitations through the built server. slow/many_followers.sh does the same with 2,000 followers.

## Stet's page parts
The page uses the starter's look, data_table and its pagination, icons, avatar, and the dialog, toasts, tabs, menus, tooltips, combobox and relative_time widgets. In a sentence, it says "just now" in place of that last one's "now". The search for a duplicate puts the combobox's list under a search field of its own, since Stet would take what's typed in the widget's field for unsaved text. The page leaves out three parts that might seem to fit:
- data_table for the board, which is a ranked list of cards with no columns to sort, or for Updates, which is a list of sentences.
- tree_view for a combined idea's parts, which have nothing to fold or select, and whose Undo buttons should always show.
- sortable, since votes decide the order.

## Putting it online
Stet's pages are experimental, and `stet doc KNOWN.pages` lists their known bugs.

For a hosting service, run `stet release --verify --target x86_64-linux-gnu` and then `stet deploy docker`, which adds a Dockerfile and out/backup. Ship everything in out/, and give it these settings. `stet doc DEPLOY BACKUPS` has the rest.
- HOST=0.0.0.0 serves other machines, and PORT is 8080 by default. HOSTS lists the names that people call it by, separated by commas, such as notes.example.com or a router's nas.lan or nas.fritz.box. The server refuses any other, apart from an address or a local name such as localhost.
- STET_BEHIND_PROXY=https says that a proxy in front of it handles TLS. With no proxy, as on a local network, set it to `none`. Passwords and cookies then travel unencrypted.
- DATA is the folder that it saves in, which has to be on a disk that lasts. After the first start, set DATA_THERE=1, so that it won't start empty if that disk is missing. Back it up with `out/backup --from FOLDER --to NEW_FOLDER`, and never with cp.
- ADMIN_EMAIL and ADMIN_PASSWORD add an admin. Use an address that's yours, since its mail can reset the password. If no admin can sign in, a new address adds another.
- SMTP is the mail relay's HOST:PORT, and SMTP_LOGIN is user:password@HOST if it needs a login. MAIL_FROM is the sender's address, and SITE_URL is where a mail's links lead.
