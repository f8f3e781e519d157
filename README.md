# Raise the Bell Tower

A cooperative building game. Townspeople each lay a few stones a day on a tower that has to stay balanced while its mortar cures, until it can carry the bell. A master mason sets the ground, the height and the allowances, and can chalk a design for the crew to follow, whose Ready stones a builder lays with one press. The app's "How to build" screen teaches the game, and NOTES.md has the rules.

    ADMIN_EMAIL=you@example.com ADMIN_PASSWORD=… stet run --watch

Open http://127.0.0.1:8081, sign in as that admin, and found a tower, or make someone a mason under People. Anyone can join as a builder with a mailed code, which `stet run` prints. Admins can demote or disable each other, and only they can rename someone who has joined or enable an account. This needs Node 22.15 or later.

To check it, run `stet prove --thorough` and `stet test --thorough --scripts`.

## How weight is passed down
A stone is 1 to 5 spans wide. For each span it weighs 10 cwt and may bear 120, or 40 while its mortar is fresh, counting its own weight. From the top down, each stone spreads its load over the spans that hold it up, giving them all as large an even share as the law of the lever allows. The rest goes to the outermost one on the side that the load leans to. The shares are whole numbers, and each remembers where it presses, so rounding neither loses weight nor moves its center.

The even share is rounded to the nearest hundredweight, and the outermost support makes up the difference. If the load leans neither way, or so little that this would leave the outermost with less than the others, what doesn't divide is handed out in pairs from both ends, and an odd hundredweight goes to the middle support, or with no middle one, to the outermost on the side that the load leans to.

So a tower's mirror image gets the same verdict and the mirrored loads, with **one limit: if an odd load is centered exactly between two or four supports that mirror each other, the rightmost takes the odd hundredweight.** A bell of odd weight is always such a load.

That's in share/, which the server decides with and the page previews with. Start at share/survey.stet, whose claims use the terms in share/statics.stet. The proof about mirror images is in share/mirroring.stet and share/mirrored_towers.stet. src/state.stet has the saved data and its rules, src/access.stet says who may do what, and site/ is the page.

## How a design is judged
A design is up to 60 stones in chalk, and its verdict counts every standing stone too. If nothing is blocked, the bell has its seat and the finished tower would carry it, a rehearsal keeps laying the lowest, then leftmost, unbuilt chalked stone that would stand, and lets all mortar cure before each. That has **one limit: the rehearsal never goes back, so where it says No order found, another order might work.**

No verdict is saved. The page works it out from what's standing, and so does the server for each stone that's laid. That's in share/design.stet, each chalked stone's state is in share/progress.stet, and share/finishing.stet proves that following them works. With 60 stones chalked on a tower of 160, a verdict took 2 ms on the server, and all the states took 90 ms in Chromium.

A press of the button for Ready stones sends the places that it counted, and src/press.stet judges each in its turn, all in one change. On that same tower, judging a press of 20 stones took 70 ms.

## How names are shown
Only an account's id is saved with a stone or a diary line, and its name is looked up when that's shown, so a new name shows everywhere. That has **one limit: a "gave NAME 5 stones a day" line that was saved before admins could rename anyone keeps the old name,** since it doesn't say whose account that was.

A name or a note is saved as it was typed. site/src/user_text.stet draws each in a box that has its own direction, and cuts off marks that pile up outside it. A notice that quotes your own unsaved typing back to you is boxed as a whole, so that text can still disturb the notice's own words.

## What's proved
Of any stones on any ground, with or without the bell:
- A stone's supports are just its spans that have a stone or firm ground directly under them.
- A stone bears its own weight and all that comes down its spans, from the nearest stone above or else the bell. If it has supports, it hands all of that to them, and none elsewhere. For each span it weighs 10 cwt and may bear 120, or 40 for its first 24 hours.
- The loads on the ground add up exactly to the weight above, none is negative, and together they're centered exactly under it. If the tower stands, and any bell has stone under all four spans, the water gets none of it.
- A tower counts as standing just when no stone is too high, none overlap, and each is within its limit with its load centered within its supports.
- The bell's trial rightly says whether the top has no seat for it, is too weak, has to cure first or could carry it now, and names the right stones or number of bare spans. The bell can be raised just when the top course is at the full height, has stone under all four of its spans, and no stone would give way.
- A tower that stands goes on standing as its mortar cures, and one that carries its bell goes on carrying it.
- If a tower stands, or can carry its bell, then so does its mirror image, and the loads on its stones and on the ground are mirrored. That leaves out a bell of odd weight, and a tower in which an odd load is centered exactly between two or four supports that mirror each other.
- The most burdened stones are listed in order of their percentages, and none that's left out has a higher one. A percentage is over 100 just when the stone is overloaded.

Of any design:
- It's Blocked, has No seat, with the right number of bare spans, or Gives way, just when that's the first to apply. Otherwise it's Sound just when the rehearsal lays every stone. An empty one has no verdict.
- A chalked stone is Built or Blocked just when it should be. Otherwise it's Later just when it wouldn't stand on cured mortar or would spoil the design, and of the rest, it's Ready just when today's mortar would bear it.
- A Ready stone stands, and keeps a Sound design Sound. While a Sound design has stones to build, one is Ready by the time that all mortar has cured. When all are built, the tower can take its bell once cured. So a crew that lays only Ready stones always finishes a Sound design, if the mason changes nothing.
- Two things are only tested: that verdicts and states let the mortar cure where they should, and that the rehearsal tries every stone, lowest and then leftmost. So the proofs back Sound and Ready, but would let a good design or stone be turned down.

Of every change that anyone can ask for, and also checked as it's saved:
- Stones and plans only change if the tower then stands, and the bell is only raised if it passes its trial. These hold because the server runs those checks on every call, and refuses if they fail. It's proved that they're enough: a new tower stands, and neither time nor a change that passes them brings it down.
- Nobody lays more than their allowance on a tower in a UTC day. No stone or bell is backdated, and no stone is moved or put in another's name.
- A tower's stones have distinct numbers, and a number is never used again.
- Only a mason founds a tower. Only its own mason, while still a mason, removes a stone, changes its plan, design or allowances, or raises its bell, and only an admin takes it over.
- No tower is founded, and no plan changed, without a firm span. One is enough for a mason to found a tower.
- A saved design has at most 60 stones, and none overlap.
- No tower is deleted, and a finished one never changes. No diary entry is put in another's name or rewritten, except that the tower's mason or an admin may erase a note.

Of laying by hand and removing, on an unfinished tower:
- A stone is accepted just when its builder has one left, the tower would stand, and either it spoils no design or the call confirms spoiling the one that's saved now. Chalk has no other say. It goes where it was put, and costs one stone.
- So a Sound design stays Sound unless the call confirms that. That the page only confirms once it has asked the builder is only tested.
- The tower's mason can remove a stone just when the rest would stand, and only that stone goes.

Of a press of the button for Ready stones:
- It lays only stones that the page sent and that are still chalked, and costs exactly as many as it lays. They're its builder's, laid now, with the next numbers, and nothing else in the tower changes. That the page sends just the stones that its button counted and starred, lowest and then leftmost, is only tested.
- On an unfinished tower, each stone that was sent is laid just when, in its turn, it's chalked, its builder has a stone left, and it would stand without spoiling the design. So a Sound design stays Sound, but a press may lay fewer than its button says. That these conditions match what the page calls Ready is only tested.
- Its reply lists just the stones that it laid, and names all the rest as passed over. The reasons that it gives are only tested.

Of saving a design:
- It's saved just when the mason of an unfinished tower sends up to 60 stones that don't overlap, begun from the revision that's saved now. Those become the design, nothing else in the tower changes, and no stone is spent. Each change makes a new revision.

Of erasing, on any tower:
- A note is erased just when its tower's mason, while still a mason, or an admin asks. Its line keeps its author and time, and nothing outside the diary changes.

Of accounts:
- Only an admin enables an account, or deletes the invitation of someone who's disabled. That inviting or joining again doesn't get round a ban is only tested.
- Rename only works for an admin. It changes that one account's name, and no other name, tower, allowance or diary entry. That an admin isn't refused, that roles and bans stay as they were, and that the new name shows everywhere are only tested.

Of what the server sends:
- A diary line, a row of the crew or a stone is flagged as the mason's just when its account is that tower's mason now. That the page draws the mark from that flag is only tested.

### Where the proofs stop
- They take it that no sum of loads overflows. That's only tested, on heaps of up to 401 stones.
- They take it that time goes forward. If the server's clock is set back, cured mortar can count as fresh again, and a tower that relies on it is overloaded until the clock catches up.
- They're about accounts, and not people or names. Someone with two email addresses gets two allowances. Two accounts can have the same name, and only the mason's is marked.
- They trust Stet's store to make changes one at a time and to undo a refused one, and its sign-in to say who is calling.
- They cover this release's changes. Towers that another release saved have their numbers checked at the start, but not their loads until they're changed. If a release divides loads differently or lowers a limit, such a tower may refuse every change, even a removal.

## What's only checked at run time
- That only a mason sets someone else's name, and that no call but an admin's renames someone who has joined.

## What's only tested
- How a load is divided among its supports, which is checked against sums done by hand, and that each share presses within its own span. The claims would allow any division that keeps the total and its center, and favors neither side. Random towers are also checked to be centered over what holds them at every course.
- That a refused tower's mirror image shows the mirrored loads and faults.
- That a sound plan, allowance, note or raising of the bell is accepted, that a refused move costs nothing, that the diary records each deed, and the limit on notes.
- Which stones a verdict lists as blocked or left over, and when a Waiting stone can be laid. Verdicts and states are also compared with a slow model, on random designs that are built in random orders.
- That a press which is sent again lays nothing more and gets its first report, even after a crash. Stet's store does that, and remembers a press for a day. The page shows that report whatever has become of the tower, and NOTES.md says when it can't.
- That chalk never stops a change of plan or the bell.
- Who can see what, email addresses included, and accounts, lost replies and restarts.
- Simultaneous moves. Four races are each run over 200 times, with different timings. Every two of nine changes to a tower are also raced, about a dozen times a pair, and have to end as if one had come first. Presses are raced against each other, three at a time.
- That names and notes keep to their own place. test/names.mjs and test/any_text.mjs ask Chromium where letters and pixels are drawn, on each screen and dialog that shows one, at widths of 360 and 1280. They use whatever fonts the machine has, and are skipped without Chromium. No other browser is tested.
- Everything that the page shows, that it asks about the right stones, and that it keeps an unsaved note, plan or design.

## Stet's parts
The page uses the starter's look, data_table, dialog, drafts, notices, toasts, tabs, shortcuts, relative_time, avatar and icons. It leaves out:
- zoomable, since the whole site always fits, and its arrow keys and double click would clash with placing a stone.
- tooltips, since hovering already previews a stone, and a stone's details have to work by touch.
- drafts, for a design, though notes and plans use it. Its form follows the saved value and merges it in, where a design's save has to be refused if that has changed. The draft is kept in a storage slot instead.
- data_table, for the chalked stones, which are a list of buttons in a narrow card, and have no columns.
- undo, since a stone that's rubbed out stays in hand, and one press chalks it again.
- dialog's ready-made question, for erasing a note, since it takes only plain text and this one has a name in it.
- toasts, for what a press did, since its list of reasons has to stay until it's been read.
- panes, since the picture has a fixed shape and the cards beside it gain nothing from more room.

## Putting it online
Stet's pages are experimental, and `stet doc KNOWN.pages` lists their known bugs.

For a hosting service, run `stet release --verify --target x86_64-linux-gnu` and then `stet deploy docker`, which adds a Dockerfile and out/backup. Ship everything in out/, and give it these settings. `stet doc DEPLOY BACKUPS` has the rest.
- HOST=0.0.0.0 serves other machines, and PORT is 8080 by default. HOSTS lists the names that people call it by, separated by commas, such as notes.example.com or a router's nas.lan or nas.fritz.box. The server refuses any other, apart from an address or a local name such as localhost.
- STET_BEHIND_PROXY=https says that a proxy in front of it handles TLS. With no proxy, as on a local network, set it to `none`. Passwords and cookies then travel unencrypted.
- DATA is the folder that it saves in, which has to be on a disk that lasts. After the first start, set DATA_THERE=1, so that it won't start empty if that disk is missing. Back it up with `out/backup --from FOLDER --to NEW_FOLDER`, and never with cp.
- ADMIN_EMAIL and ADMIN_PASSWORD add an admin. Use an address that's yours, since its mail can reset the password. If no admin can sign in, a new address adds another.
- SMTP is the mail relay's HOST:PORT, and SMTP_LOGIN is user:password@HOST if it needs a login. MAIL_FROM is the sender's address, and SITE_URL is where a mail's links lead.
