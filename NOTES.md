# Notes

## Open questions
The spec leaves these open. Each says what the app does today.

1. **Where does a vote from an old screen go when the merge is undone?** To the idea that the customer pressed, since that's the one they asked for. Votes placed on the combined idea itself stay there.
2. **What if a merge is undone after the combined idea was finished?** Two of the spec's rules pull apart here: the votes were given back, and may have been spent again. The allowance wins. The idea comes back with no votes, and its backers' pages invite them to vote again.
3. **Can a duplicate be merged into a finished idea?** No, since that would give its votes back, and undoing the merge couldn't restore them. Staff mark the duplicate as finished instead.
4. **Do votes still count once their owner is disabled, or joins the staff?** Yes. Someone who joins the staff can take theirs back, but can't place more.
5. **What does a closed idea say that it returned, after a second closing or an undo?** Only what it gave back the last time that it was closed, from the parts that it still has. Backers lists the same votes, and a customer's own page still shows an earlier refund. In data from before this rule, an idea that was closed twice counts the earlier refunds too, until it's next closed.
6. **Should one person be able to get several allowances?** Today they can: ann+2@example.com joins as a new customer with 10 votes, and disabling it leaves them counting (question 4). The board could be by invitation only, or disabling could give an account's votes back.
7. **Should a vote count if the author has reworded the idea since the voter's screen showed it?** It does, so an idea's first vote from someone else can land on words that they never saw. It could be refused instead.
8. **May an author overwrite the staff's rewording?** Yes, until the idea is backed by someone else, merged or given a status. A staff edit could lock it too.
9. **How much may one account post?** There's no limit, ideas are never deleted, and staff remove comments one at a time. So one account can fill the server's memory, and 20,000 long ideas make each search take a second. A daily quota would slow that.
10. **Must a title or a name be readable?** No: one of invisible characters, such as U+200B, is accepted, and leaves the idea's link with nothing to see. Refusing them would also need a plan for any that are saved already.

## Rules that always hold

### Who may do what
- A visitor sees nothing until they sign in. Anyone with an email address can join, as a customer.
- Everyone who is signed in can read every idea, post ideas and comment, under their own name only.
- Only customers vote. Nobody else can spend your votes.
- Only you and the staff can see what you backed, and how many votes you have. Other customers see only totals.
- Only staff merge ideas, undo merges, change an idea's status and set allowances.
- Only staff can read or write the team's notes, or see email addresses.
- Only its author or the staff can reword an idea or remove a comment.
- Admins can do all that staff can, and also give roles.

### Votes
- Your placed and spare votes always add up to your allowance, and neither is ever below zero. Moving votes never changes an allowance.
- An idea's total is the votes placed on it, and on everything that's merged into it. Each vote counts once.
- A finished or declined idea holds no votes: they all go back to the people who placed them.
- A closed idea's count of returned votes is the sum of what staff see under Backers.
- A vote always remembers the idea that it was placed on, and nothing that you backed ever leaves your page.

### Merges
- Merging, and undoing a merge, never spends, returns or loses anyone's vote.
- Undoing a merge returns votes to the ideas that they were placed on.
- A vote for an idea that has been merged counts toward the combined idea.
- Only open and planned ideas are merged, and an idea never ends up inside itself.
- No idea is ever deleted, and its history is never rewritten.

## Other rules
- A customer starts with 10 votes, and may put any number of them on one idea.
- Staff can set a customer's allowance from 0 to 100, but not below what that customer has placed.
- Posting an idea is free, so a customer with no spare votes can still post.
- A planned idea keeps its votes, and takes more.
- Staff can also decline an idea, which gives its votes back as finishing does.
- An idea that's reopened starts with no votes.
- Ideas with equal votes share a rank, and the older one is listed first.
- A merged idea shows the status of the combined idea, and gets its own back if the merge is undone.
- Merges can be undone in any order. An idea that leaves takes along whatever was merged into it, and its comments.
- Taking a vote back from a combined idea takes one that you placed on that very idea, or else one from the part of it that you backed most recently.
- An author can reword their idea until someone else backs it or staff change its status, and not while it's part of a merge. Staff always can.
- A merge, an undo or a change of status is refused if the idea has changed since the person saw it. New votes and comments don't count as a change.
- Staff are shown up to ten likely duplicates at a time, for the 100 newest ideas on the board. A pair that they've kept apart or separated isn't suggested again, and nor are the combined ideas that those two now belong to.
- A search looks for the first 50 words that were typed.
- A discussion has 100 comments to a page, and opens at the last. Every page shows all that staff decided.
- Team notes follow their idea through merges as comments do, and any of the staff can remove one.
- After a press on the board, the same rows stay in place for three seconds, so that a second press hits the same idea.
- My votes lists combined ideas by when you first backed any part of them, newest first.
