# Notes
README.md explains the game's words, and gives its limits.

## Rules that must always hold
### Who may see and do what
- A visitor who hasn't signed in sees no tower, and changes none.
- A builder sees every tower, with its loads, design, crew and diary. They lay stones and write notes, only ever under their own account.
- Only masons and admins found a tower, see anyone's email address, or invite or disable builders.
- Only a tower's own mason changes its plan, design or allowances, removes a stone or raises its bell, and only while they're still a mason. An admin has to take the tower over first.
- Only an admin gives out roles, takes over a tower, renames someone who has joined, enables an account, whoever disabled it, or deletes the invitation of someone who's disabled.
- Admins can demote or disable each other, but nobody can do that to themselves, so an admin is always left.
- Nothing in a diary is rewritten, except that the tower's mason, while still a mason, or an admin may erase a note, even on a finished tower. Nobody else may, not even its author.

### Names and notes
- Renaming someone changes nothing but their name. It doesn't count as rewriting a diary or changing a tower.
- Only the account that's a tower's mason now carries its "Master mason" mark, so a takeover moves it, on old lines too. No name can imitate that mark, or an address on People.
- No name or note changes how anything else on the page reads, or draws over it, whenever it was saved. Ordinary text in any script is accepted, and shows whole.

### The tower
- A tower always stands. Each change is judged against the tower as it is now, with whatever others have just built or saved. One that's refused changes nothing, and costs no stone.
- The whole-number loads that reach the ground add up exactly to the weight above.
- A tower stands just when its mirror image does, with the ground and the bell mirrored too, and their loads are mirrored. The one exception is the limit that README.md gives.
- No tower is founded, and no plan is changed, without a span of firm ground.
- Nobody lays more stones on a tower in a day than their allowance.
- A stone is never moved, backdated or put in someone else's name. Its number is never used again, even if it's removed.
- The bell is only raised on a tower that has its height and can carry it, and is never backdated. After that the tower never changes, not even its name. No tower is ever deleted.

### The design
- Chalk weighs nothing, holds nothing up and costs no stones. It never stops a removal, a change of plan or the bell.
- A saved design has at most 60 stones, and none of them overlap. A save never replaces a design that has changed since the editing began.
- If a design is Sound and the mason changes nothing, a crew that lays only Ready stones, in any order, waiting when none is Ready, always ends with a tower that can take its bell once cured.
- No stone spoils a design unless its builder confirmed that. A press confirms nothing, so it never spoils one.
- A press lays only stones that its button counted and that are still chalked, and costs exactly as many as it lays. Each is an ordinary stone, so all the rules above hold for it.
- A press that's sent again because its reply was lost lays nothing more, and reports what it did lay. The server remembers it for a day.

## Other rules that a user would notice
### Loads
- A stone gives its supports as large an even share as the law of the lever allows, to the nearest cwt. The rest goes to the outermost on the side that the load leans to, even if the load is right over another. 100 cwt over the second of five is shared as 60, 10, 10, 10 and 10.
- If a load leans neither way, or so little that the outermost would get less than the others, what doesn't divide is handed out in pairs from both ends. An odd cwt goes to the middle support, or if there's none, to the outermost on the side that the load leans to.
- A load may be centered exactly on the edge of its supports. The whole numbers that the page shows decide that, with no tolerance, even in the very rare tower where exact fractions would differ.
- A stone can go in any gap where it would rest on something, even under an overhang. If several stones would give way, a refusal names the highest, and of those the leftmost.
- The bell needs stone under all four of its spans. Until the height is reached, it's tried on the highest course so far.

### Plans and allowances
- A mason can change the plan halfway, even the ground, as long as what's built still fits and stands. One firm span is enough, and nothing checks that a plan can be finished.
- A tower that an earlier release saved with no firm ground opens, but any change to its plan has to give it some.
- Each tower has its own allowances, and a mason can give any builder their own in place of the plan's. Lowering one takes back no stones, and a stone that's removed isn't given back.
- A day begins at midnight UTC for everyone, and stones that weren't laid by then are lost. So a builder can lay two days' stones within a minute.
- Mortar cures by the server's clock, so a stone that was laid while that was fast stays fresh for that much longer.

### Designs
- A verdict counts every standing stone, chalked or not. It's the first that applies of Blocked, No seat, Gives way, No order found and Sound, which "How to build" explains. Any of them may be saved. An empty design has no verdict, so nothing spoils it. A finished tower shows no chalk.
- A chalked stone's state is the first that applies of Built, Blocked, Later, Waiting and Ready, whatever the viewer's allowance. One that has to wait for mortar, and would then spoil the design, is Later. Unless the design is Sound, laying its Ready stones can lead to a dead end, with no warning.
- A builder confirms spoiling one design. If the mason has saved another by the time that the stone arrives, and it spoils that too, they're asked again. If it spoils nothing by then, it's laid, and its diary line is an ordinary one.
- Editing begins when the chalking screen is opened. A draft stays in that browser tab, through a reload or a refusal, until it's saved or discarded, or the tab is closed or signed out. If the saved design has changed meanwhile, the mason can choose to have the draft replace it.
- The diary records every save of a design. One that changes no stone doesn't count as a change, but changing a design and changing it back does.

### Presses
- The button is on an unfinished tower's screen whenever there's a design. It counts the stones that the screen shows as Ready, lowest and then leftmost, up to the builder's stones left today, and the picture stars them. If that's none, it reads "Lay 0 Ready stones" and is disabled, and the page gives each reason that applies.
- A press judges each stone after those that it has just laid, so of two that are Ready alone it may lay only the first. No other stone takes the place of one that it passes over. If the bell has been raised meanwhile, the whole press is refused.
- A press's report stays on the screen until the next press, or until the builder leaves, even once the bell is raised. If the reply is lost, then after a reload, an ended session or a long outage, they may only be told to check their press.

### People and the diary
- Each confirmed email address is its own builder, even ann@ and ann+2@ in one mailbox. A mason who minds can set the plan's allowance to 0, and give stones to each builder by their address.
- A tower's crew lists those who have a stone in it, laid one today or have their own allowance. While it's being built, its mason sees the whole town there, with their addresses. "Find a builder" appears once there are over ten, and doesn't search addresses.
- Masons see on People who is disabled. Whoever invites someone sets their name, and sets it afresh by inviting them again before they've joined.
- An admin may rename anyone on People, themselves included, within the limits for joining. The new name shows wherever that account's did, on finished towers too, but not in the words of a note.
- The mason's mark shows on diary lines, in the crew and where a stone says who laid it, on finished towers too. A mason who is demoted or disabled keeps it until the tower is taken over.
- A name or a note is saved as it was typed, and runs in its own direction. Marks that pile up beyond its own lines are cut off.
- A person may write 50 notes a day, across all towers, and a finished tower's diary stays open. An erased note's line keeps its author and time, doesn't say who erased it, and still shows under "Only notes".
- A half-written note or plan stays on its author's device, even through a sign-out, until they save it, cancel it or discard it.
