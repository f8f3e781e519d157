# Notes

## Rules that must always hold
### Who may see and do what
- A visitor who hasn't signed in sees no tower, and changes none.
- A **builder** is anyone who has signed in. They see every tower, with its loads, its design, its crew and its diary. They lay stones and write in the diary, only ever under their own account.
- A **mason** can also found a tower, and invite or disable builders.
- Only **a tower's own mason** changes its plan, saves its design, sets its allowances, removes a stone from it or raises its bell, and only while they're still a mason.
- An **admin** is a mason who also gives out roles, and can take over a tower, as when its mason has left. They may erase a note on any tower, finished or not, which gives them no other power over it.
- Only an admin enables an account, whoever disabled it, or deletes the invitation of someone who's disabled. Masons see on People who is disabled.
- Only an admin renames someone who has joined. Renaming changes no stone, allowance, role or mason's mark, and doesn't count as rewriting a diary or changing a tower.
- Only masons and admins see anyone's email address.
- Only a tower's own mason ever carries its "Master mason" mark, which no name can imitate. It goes by the account that the tower has as its mason now, so a takeover moves it, on old lines too.

### Names and notes
- No person's name, tower's name or note changes how anything else on the page reads, or draws over it, whenever it was saved. Ordinary text in any script is accepted, and shows whole.
- On People, the address stands apart from the name, so that no name can imitate it.

### The tower
- No tower is founded, and no plan is changed, without at least one span of firm ground.
- No stone is ever overloaded. A stone may bear less until its mortar is a day old.
- Every stone rests on something, and its load is never centered outside its supports.
- No two stones are in the same place, and none is above the height to reach.
- A change is judged against the tower as it is now, with whatever others have just built. One that's refused changes nothing, and costs no stone.
- The whole-number loads that reach the ground add up exactly to the weight above.
- A tower stands just when its mirror image does, with the ground and the bell mirrored too, and their loads are mirrored. The one exception is the limit that README.md gives.
- Nobody lays more stones on a tower in a day than their allowance.
- A stone is never moved, backdated or put in someone else's name.
- No two stones of a tower ever get the same number, even if the first has been removed.
- The bell is only raised on a tower that has reached its height and can carry it, and is never backdated. After that, the tower never changes.
- Nothing in the diary is ever rewritten, except that the tower's mason, while still a mason, or an admin may erase a note. Nobody else may, not even its author.

### The design
- Chalk weighs nothing, holds nothing up and costs no stones. It never stops a removal, a change of plan or the bell.
- A saved design has at most 60 stones, and none of them overlap. A save never replaces a design that has changed since the editing began.
- If a design is Sound and the mason changes nothing, a crew that lays only Ready stones, in any order, waiting when none is Ready, always ends with a tower that can take its bell once cured.
- No stone spoils a design unless its builder confirmed that, counting what others have just built or saved. To spoil it is to stand, but turn Sound into another verdict.

### Laying the Ready stones with one press
- A press lays only stones that its button counted, and costs exactly as many stones as it lays. Each is an ordinary stone, so all the rules above hold for it. A press confirms nothing, so it never spoils a design.
- A stone that's rubbed out while a press is on its way isn't laid.
- A press that's sent again because its reply was lost lays nothing more, and reports what it did lay.

## Other rules that a user would notice
- Each confirmed email address is a townsperson, so someone with two gets two allowances, even if they're ann@ and ann+2@ in one mailbox. A mason who minds can set the plan's allowance to 0, and give stones to each builder by their address.
- A day begins at midnight UTC, for everyone at once, so a builder can lay two days' stones within a minute. Mortar doesn't follow the calendar: it cures 24 hours after its stone was laid.
- If the server's clock is set back by over a minute, cured mortar can be fresh again. A tower that relies on it then shows an overload, and refuses any change that leaves that, until the clock catches up. A stone that was laid while the clock was fast stays fresh for that much longer.
- Of three or more supports, the outermost on the side that the load leans to takes the most, even if the load is right over another. 100 cwt over the second of five is shared as 60, 10, 10, 10 and 10.
- A load that's centered exactly on the edge of its supports is allowed.
- The whole numbers that the page shows decide whether a load is outside its supports, with no tolerance, even in the very rare tower where exact fractions would give another answer.
- A stone that the mason removes isn't given back to its builder. The mason can raise their allowance instead.
- Stones that aren't laid by the end of the day are lost, and each tower has its own allowances.
- If several stones would give way, a refusal names the highest, and of those the leftmost.
- A stone can go in any gap where it would rest on something, even under an overhang.
- A mason can change the plan halfway, even the ground, as long as what's built still fits and stands.
- One firm span is enough, and nothing checks that a plan can be finished. If it proves too hard, the mason can ease it. A tower is never deleted.
- A tower that an earlier release saved with no firm ground still opens. Any change to its plan has to give it some.
- The bell hangs where the mason says, and needs stone under all four of its spans. Until the height is reached, it's tried on the highest course so far.
- Lowering an allowance takes back no stones that are already laid.
- An admin may rename anyone on People, themselves included, within the limits for joining. The new name shows wherever the old one did, on finished towers too. That goes by account, so namesakes keep theirs, and notes keep their words. README.md has the one exception.
- Whoever invites someone sets their name, and sets it afresh by inviting them again before they've joined.
- A deleted invitation's diary lines keep its last name, which nobody can change.
- A name or a note is saved as it was typed, and runs in its own direction. Marks that pile up beyond its own lines are cut off.
- A finished tower keeps its name. Nobody can change it, not even an admin.
- Two people may have the same name. Everyone sees the mason's mark on diary lines, in the crew and where a stone says who laid it, on finished towers too. A mason who is demoted or disabled keeps it until the tower is taken over.
- A person may write 50 notes a day, across all towers. A finished tower's diary stays open. An erased note's line keeps its author and time, and doesn't say who erased it.
- A half-written note or plan stays on its author's device, even through a sign-out, until they save it, cancel it or discard it.
- A tower's crew lists those who have a stone in it, laid one today or have their own allowance. While it's being built, its mason sees the whole town there, with their email addresses.
- A design's verdict counts every standing stone, chalked or not, and is the first that applies of Blocked, No seat, Gives way, No order found and Sound. Any of them may be saved. An empty design is no design, so it has no verdict and nothing spoils it. A finished tower shows no chalk.
- A chalked stone's state is the first that applies of Built, Blocked, Later, Waiting and Ready, whatever the viewer's allowance. One that has to wait for mortar, and would then spoil the design, is Later.
- A builder confirms spoiling one design. If the mason has saved another by the time that the stone arrives, and it spoils that too, they're asked again. If it spoils nothing by then, it's laid, and its diary line is an ordinary one.
- The button for Ready stones is on an unfinished tower's screen whenever there's a design. It counts those that the screen shows as Ready, lowest and then leftmost, up to the builder's stones left today, and the picture stars them. If that's none, it reads "Lay 0 Ready stones" and is disabled, and the page gives each reason that applies.
- A press judges each stone in its turn, counting those that it has just laid, so of two that are Ready alone it may lay only the first. It passes over one that's built, is no longer chalked, wouldn't stand, would spoil the design or is beyond the builder's stones for the day. It then goes on to the next, and no other takes that one's place. If the bell has been raised meanwhile, the whole press is refused.
- What a press laid and passed over stays on the screen until the next press, or until the builder leaves it, even once the bell is raised. If the reply is lost, then after a reload, an ended session or a long outage, they may only be told to check their press.
- Unless the design is Sound, laying its Ready stones can lead to a dead end, with no warning.
- The diary records every save of a design. One that changes no stone doesn't count as a change, but changing a design and changing it back does.
- Editing begins when the chalking screen is opened. A draft stays in that browser tab, through a reload or a refusal, until it's saved or discarded, or the tab is closed or signed out. If the saved design has changed meanwhile, the mason can choose to have the draft replace it.
- When the diary shows only notes, it includes the lines of those that were erased.
