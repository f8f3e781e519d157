# Notes

## Open questions
- **Is a load "truly outside" its supports by the whole numbers, or by exact fractions?** By the whole numbers that the page shows, with no tolerance. Fractions would very rarely give another answer, either way. On a stone at spans 3–5, put stones at 5–6 and 1–4, then one at 2–5, and one at 1–2 on that. The load on the stone at 1–4 is exactly on its edge, so that's accepted, though fractions would put it a hundredth of a span outside. To rule that out, balance would have to be judged by loads that aren't whole numbers.

## Rules that must always hold
### Who may see and do what
- A visitor who hasn't signed in sees no tower, and changes none.
- A **builder** is anyone who has signed in. They see every tower, with its loads, its crew and its diary. They lay stones and write in the diary, only ever under their own account.
- A **mason** can also found a tower, and invite or disable builders.
- Only **a tower's own mason** changes its plan, sets its allowances, removes a stone from it or raises its bell, and only while they're still a mason.
- An **admin** is a mason who also gives out roles, and can take over a tower, as when its mason has left. They may erase a note on any tower, finished or not, which gives them no other power over it.
- Only masons and admins see anyone's email address.
- Only a tower's own mason ever carries its "Master mason" mark, which no name can imitate. It goes by the account that the tower has as its mason now, so a takeover moves it, on old lines too.

### The tower
- No stone is ever overloaded. A stone may bear less until its mortar is a day old.
- Every stone rests on something, and its load is never centered outside its supports.
- No two stones are in the same place, and none is above the height to reach.
- A change is judged against the tower as it is now, with whatever others have just built. One that's refused changes nothing, and costs no stone.
- The whole-number loads that reach the ground add up exactly to the weight above.
- A tower stands just when its mirror image does, with the ground and the bell mirrored too, and their loads are mirrored. The one exception is the limit that README.md gives.
- Nobody lays more stones on a tower in a day than their allowance.
- A stone is never moved, backdated or put in someone else's name.
- No two stones of a tower ever get the same number, even if the first has been removed.
- The bell is only raised on a tower that has reached its height and can carry it, and is never backdated. After that, the tower never changes.
- Nothing in the diary is ever rewritten, except that the tower's mason, while still a mason, or an admin may erase a note. Nobody else may, not even its author.

## Other rules that a user would notice
- Each confirmed email address is a townsperson, so someone with two gets two allowances, even if they're ann@ and ann+2@ in one mailbox. A mason who minds can set the plan's allowance to 0, and give stones to each builder by their address.
- A day begins at midnight UTC, for everyone at once, so a builder can lay two days' stones within a minute. Mortar doesn't follow the calendar: it cures 24 hours after its stone was laid.
- If the server's clock is set back by over a minute, cured mortar can be fresh again. A tower that relies on it then shows an overload, and refuses any change that leaves that, until the clock catches up. A stone that was laid while the clock was fast stays fresh for that much longer.
- Of three or more supports, the outermost on the side that the load leans to takes the most, even if the load is right over another. 100 cwt over the second of five is shared as 60, 10, 10, 10 and 10.
- A load that's centered exactly on the edge of its supports is allowed.
- A stone that the mason removes isn't given back to its builder. The mason can raise their allowance instead.
- Stones that aren't laid by the end of the day are lost, and each tower has its own allowances.
- If several stones would give way, a refusal names the highest, and of those the leftmost.
- A stone can go in any gap where it would rest on something, even under an overhang.
- A mason can change the plan halfway, even the ground, as long as what's built still fits and stands.
- Nothing checks that a plan can be finished, even if its ground is all water. If it proves too hard, the mason can ease it. A tower is never deleted.
- The bell hangs where the mason says, and needs stone under all four of its spans. Until the height is reached, it's tried on the highest course so far.
- Lowering an allowance takes back no stones that are already laid.
- Two people may have the same name, and nobody can change theirs. Everyone sees the mason's mark on diary lines, in the crew and where a stone says who laid it, on finished towers too. A mason who is demoted or disabled keeps it until the tower is taken over.
- A person may write 50 notes a day, across all towers. A finished tower's diary stays open. An erased note's line keeps its author and time, and doesn't say who erased it.
- A half-written note or plan stays on its author's device, even through a sign-out, until they save it, cancel it or discard it.
- A tower's crew lists those who have a stone in it, laid one today or have their own allowance. While it's being built, its mason sees the whole town there, with their email addresses.
