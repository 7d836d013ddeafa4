# Notes

## Rules that always hold

### Who may do what
- A visitor sees nothing until they sign in. Anyone with an email address can join, as a customer.
- Everyone who is signed in can read every idea, post ideas and comment, under their own name only.
- Only customers vote. Nobody else can spend your votes.
- Only you and the staff can see what you backed, and how many votes you have. Other customers see only totals.
- Only staff merge ideas, undo merges, change an idea's status, set allowances, read or write the team's notes, or see email addresses. Admins can do all that, and also give roles.
- Only its author or the staff can remove a comment.
- No invitation outlasts its known sender's demotion or disabling, whatever its role. Restoring the sender restores none, and accepted accounts stay.

### Votes
- Your placed and spare votes always add up to your allowance, and neither is ever below zero. Moving votes never changes an allowance.
- A new customer starts with the number that was last saved as everyone's allowance, even after a restart, or with 10 if none has been.
- An idea's total is the votes placed on it, and on everything that's merged into it. Each vote counts once.
- A vote leaves an idea only when its owner takes it back, its combined idea is finished or declined, or its owner's account is disabled.
- A finished or declined idea holds no votes: they all go back to the people who placed them. Its count of returned votes is the sum of what staff see under Backers.
- Disabling an account, whatever its role, leaves it with no placed votes, and changes no allowance and nobody else's votes. Neither enabling it nor undoing a merge puts them back.
- A vote always remembers the idea that it was placed on, and nothing that you backed ever leaves your page.

### Merges
- Merging, and undoing a merge, never spends, returns or loses anyone's vote. A vote for a merged idea counts toward the combined idea, and an undo returns each vote to the idea that it was placed on.
- Only open and planned ideas are merged, so nothing is merged into a closed idea. Staff close the duplicate instead.
- An idea never ends up inside itself.
- No idea is ever deleted, and its history is never rewritten.

### Posting and rewording
- A customer posts at most 20 ideas and, counted separately, 100 comments in any 24 hours. A removed comment still counts, and a refused post doesn't. Staff have no limit.
- Staff can always reword an idea, and the only other person who can is its author. The author can until they've changed it five times, someone else backs it, or staff change its words or its status, and not while it's part of a merge. After that, even a save of the same words is refused, with the reason.
- One save of new words is one change, whether it's to the title, the details or both. A refused save is none, and nor is saving the same words, whoever does it. Nothing else that a customer does makes a decision about an idea out of date.
- A new or changed title, or person's name, has a letter or a digit that isn't one of Unicode's default ignorable characters, and has no control character.
- Nobody's text changes how the words and figures around it read, on a screen, in a refusal or in a mail, even if it's in older data.

### Updates and mail
- A saved decision gives exactly one update to each person who's due one, and none to anyone else. A refused decision gives none.
- A change of status is due to the followers of the idea and its parts, and to anyone who gets votes back from it. A merge or an undo is due to the followers of the idea that moves and its parts. Nothing is due to the person who decided, or to an account that's disabled at the time.
- What an update says never changes, and the votes that it says came back are exactly those that its decision gave back to its reader.
- Only you can see your updates and what you follow, or change either. No update or mail reveals another customer's votes or address, or a team note.
- A decision never waits for mail, or fails because of it.
- Turning mail off, or being disabled, drops any waiting mail for good, and ends its wait. An update that arrives while mail is off is never mailed.

## Other rules

### Allowances
- Staff can set one customer's allowance, or everyone's, from 0 to 100. One customer's can't be less than they've placed. Anyone who has placed more than everyone's number keeps their votes, and gets an allowance of just what they've placed. They keep that until staff set it again, even when those votes come back.
- Everyone's allowance covers invited and disabled customers, allowances that were set by hand, and staff who later become customers, even if the number is the same as last time. It makes no update, and sends no mail.
- People shows that number, and its dialog says how many customers there are, and how many have placed more. Saving is refused if someone else has saved a different number since the dialog showed it.

### Accounts
- An invitation belongs to whoever sent it last. Changing the invited person's role doesn't change that, and nor does their asking for a new link. When a demotion or a disabling withdraws any, People says how many, counting expired ones and those whose account was disabled.
- Someone who joins the staff keeps their placed votes, and their link to My votes if they ever backed anything. They can take votes back, but can't place more.
- Before it disables an account that has votes placed, People asks, and says how many will come off. Any that are placed while it asks come off too. My votes then says how many came off each idea and when, until its owner votes for that idea again. An idea that's closed later doesn't count them as returned, or list them under Backers, and one that's closed already keeps its figures.

### Voting
- A customer may put any number of their votes on one idea, open or planned, even if it was reworded after their screen showed it.
- With no votes spare, Vote says "Your allowance is 0, so you have no votes to place." if that's so, or "All your votes are already on this idea." if they're all on the combined idea that was pressed. Anyone else is told to take one back from another idea.
- Taking a vote back from a combined idea takes one that you placed on that very idea, or else one from the part of it that you backed most recently.
- Ideas with equal votes share a rank, and the older one is listed first.
- After a press on the board, the same rows stay in place for three seconds, so that a second press hits the same idea.
- My votes lists combined ideas by when you first backed any part of them, newest first.

### Statuses and merges
- A merge, an undo or a change of status is refused if the idea has changed since the person saw it. New votes and comments don't count as a change.
- A planned idea keeps its votes, and one that's reopened starts with none.
- A closed idea's returned count is of its last closing, from the parts that it still has. A customer's own page still shows an earlier refund.
- A merged idea shows the status of the combined idea, and gets its own back if the merge is undone.
- Merges can be undone in any order. An idea that leaves takes along whatever was merged into it, its comments, its team notes, and any vote for it from an old screen. Votes placed on the combined idea itself stay there.
- An undo after the combined idea was finished or declined restores no votes. Its backers' pages invite them to vote again.
- Staff are shown up to ten likely duplicates at a time, for the 100 newest ideas on the board. A pair that they've kept apart or separated isn't suggested again, and nor are the combined ideas that those two now belong to.

### Posting, text and search
- Posting an idea is free, so a customer with no spare votes can still post. A post counts toward its author's limit for exactly 24 hours, even if they were on the staff when they made it.
- In a title or a name, a digit is a decimal one, so ² and Ⅷ aren't enough. Tabs and Unicode's line and paragraph separators count as control characters, but joiners and direction marks don't.
- Text is saved as it was typed. A title or a name is shown in the direction of its first letter, with a space for any line break, and without Unicode's hidden embeddings, overrides and isolates (U+202A to U+202E, and U+2066 to U+2069). So is each line of the staff's message in a mail. Direction marks and joiners stay.
- A search looks for the first 50 words that were typed. It has nothing to save, so leaving one gives no warning of unsaved text.
- A discussion has 100 comments to a page, and opens at the last. Every page shows all that staff decided.
- Any of the staff can remove a team note.

### Following
- Posting an idea, or voting for it, makes you follow it. Taking votes back, or getting them back, doesn't end that. Following is free, and isn't backing.
- A follow stays with the idea that was pressed, and counts for the combined idea while the merge lasts. So every part's page offers Unfollow if you follow any part, and that ends your follow on every part that the combined idea has at the time. A later vote or Follow starts one on just the idea that was pressed.
- On a phone, or any screen that's too narrow for the sidebar, Follow and Unfollow come above the discussion.

### Updates and mail
- The dialogs for a status and a merge say exactly how many people will be told, even if staff could guess who from that. Someone who follows while one is open is told too, and the decision isn't refused for that.
- An update gives the idea's title as it was then, what happened, when, and the staff's message. A closing says how many of your votes came back, if any did. A merge names the idea that it joined and that one's status, and an undo gives the status that it has again.
- The Updates screen lists yours, newest first, 50 to a page. Opening one of an update's links there marks it as read. A mail's link doesn't, and nor does visiting the idea. "Mark all as read" covers every page, but not an update that arrived after the screen was last brought up to date.
- A new update starts a wait of ten minutes, unless one is running for that person, and reading doesn't end it. Then they get one mail, with all their updates that are neither read nor mailed, oldest first, or nothing if there are none. Its times are in UTC.
- A mail that's held up leaves out whatever is read meanwhile, and takes in the updates of any later wait that has ended.
- Mail about updates starts on, and its switch is on Your account. Codes and password links ignore it.

### Older data
- An invitation whose sender isn't recorded stays until it's withdrawn by hand or sent again.
- An account that an older build disabled without taking its votes off keeps them until it's enabled and disabled again.
- Rewordings whose author isn't recorded lock nothing, and don't count toward the five.
- A saved title or name that can't be read stays as it is. Such an idea can still be merged, closed and reworded, even in its details alone.
- In the first build's data, an idea that was closed twice counts both refunds until it's next closed.
- People follow whatever they posted or ever backed, and past decisions make no updates.
