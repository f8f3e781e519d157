# Raise the Bell Tower

This is a web game in which a town builds a tower together. Each person lays only a few stones a day, and the game refuses any stone that would crush or tip the tower. The town wins when the tower has reached its height and can carry its bell.

The app's "How to build" screen teaches the game, NOTES.md has its finer rules, and AGENTS.md shows a programmer around the code.

## The game's words
You see a tower from the side. Its site is 20 **spans** wide, and each span is firm ground or water. Each layer of stones is a **course**. Weights are in hundredweight, or **cwt**.

A stone is 1 to 5 spans wide, and weighs 10 cwt a span. Its **load** is its own weight and all that rests on it. It hands that down to its **supports**, which are its spans that have stone or firm ground directly under them. A stone may bear 40 cwt a span until its mortar **cures**, which takes 24 hours, and 120 after that. A tower **stands** if every stone is within the height and its limit, overlaps no other, and has its load centered within its supports.

Anyone who joins is a **builder**. A **mason** can also found a tower and set its **plan**, which gives the ground, the height, the bell and the **allowance** of stones that each builder may lay in a day. An **admin** is a mason who also gives out roles. Each tower's **diary** records what's done to it, along with its builders' notes.

A tower's mason can draw up to 60 stones in **chalk**, as a **design** for the builders to follow. The game gives each design a **verdict**. It's **Sound** if the finished tower would carry the bell, and a **rehearsal** finds an order to lay it in. A stone that would stand, but would stop the design from being Sound, **spoils** it. A chalked stone is **Ready** if it would stand today and spoil nothing. One button lays a builder's Ready stones for them, and each use of it is called a **press**.

## Try it
You need Stet, and Node 22.15 or later. Start the server from this folder:

    ADMIN_EMAIL=admin@example.com ADMIN_PASSWORD=ring-the-bell-at-noon stet run

Then build a tower of two stones.

1. Open http://127.0.0.1:8080, and sign in with that address and password.
2. Click **Found a tower**. Name it "First Tower", click **Meadow**, and set the height to 2 and the bell's weight to 20. Click **Break ground**. The bell will hang on spans 9 to 12.
3. Lay the first stone by hand. Pick the width **4**, click the picture in course 1 at span 10, and click **Lay stone**.
4. Chalk the second. Click **Chalk the design**, pick the width **4**, click course 2 at span 10, and click **Chalk it**. The verdict is Sound, so click **Save the design**.
5. Click **Lay 1 Ready stone**. The bell's card now says "The top could carry it now."
6. Click **Raise the bell**, and then **Raise it**. The weight above and the load on the ground both read 100 cwt.

To join as a second person, click **Create an account** in another browser. The server prints the code that it would have mailed. It saves everything in the folder data/, and Ctrl-C stops it.

## What's proved
A proof covers every tower and every call, where a test only tries some. To check them all, run `stet prove --thorough` and then `stet test --thorough --scripts`.

**Weight is never lost.** Each stone bears its own weight and all that comes down on it, and if it has supports, it hands all of that to them. The loads on the ground add up exactly to the weight above and are centered under it. If the tower stands, and any bell has stone under all four of its spans, the water gets none.

**Towers are judged rightly.** A tower counts as standing just when it meets the description above. Its bell can be raised just when it has its full height, has stone under the whole bell, and would bear it. The report on the bell and the list of the most burdened stones are worked out correctly. A tower's mirror image stands or carries its bell if the tower does, apart from the case under Limits.

**A tower never falls.** The server checks on every change that a tower would still stand, with its bell if that's being raised, and refuses the change if it wouldn't. It's proved that this check is enough, so neither time nor a change that passes brings a tower down. No tower is founded, and no plan changed, without some firm ground.

**Fair moves are accepted, and nobody lays more than their allowance.** On an unfinished tower, a stone is accepted just when its builder has one left, the tower would stand, and any spoiling of the design is confirmed. It goes where it was put, and costs one stone. The mason can remove a stone just when the rest would stand.

**A Sound design can be finished.** If the mason changes nothing, builders who lay only Ready stones, in any order, and wait when there's none, always end with a tower that can take its bell once cured. Verdicts, and states such as Ready, follow the rules in NOTES.md, apart from what's said below to be only tested. A design is saved just when the mason of an unfinished tower sends up to 60 stones that don't overlap, and it hasn't changed since they began. Saving it changes nothing else in the tower.

**A press lays only what it should.** It lays just those of the stones sent that, in their turn, are chalked, are within the allowance, and would stand without spoiling the design. It costs exactly as many stones as it lays, and its reply says which it laid and which it passed over.

**People keep to their roles.** Only a mason founds a tower. Only its own mason removes a stone, raises its bell, or changes its plan, design or allowances. Only an admin takes over a tower, uses Rename, enables an account or deletes a disabled person's invitation. A note can be erased by just its tower's mason and the admins. The server flags a stone, a diary line or a builder as the mason's just when the account is the mason's.

**History stays true.** No stone is moved, backdated or put in someone else's name, and no stone's number is used twice. No tower is deleted, and a finished one never changes. No diary entry is forged or rewritten, except to erase a note. Renaming someone changes no other name, and no tower or diary entry.

## What's only tested
- Everything on the page is only tested. That includes asking before a stone spoils a design, sending just the stones that the button counted, and keeping names and notes to their own place. Chromium is the only real browser that's tried, and the scripts in test/ are skipped without it.
- How a load is divided among several supports is checked against sums done by hand. The proofs would allow any division that keeps the total and its center, and favors neither side.
- Verdicts and states are compared with a slow model. Only tests show that they let the mortar cure where they should, and that the rehearsal tries every stone in order. So the proofs back Sound and Ready, but would let a good design or stone be turned down.
- Tests check the reasons that are given for a verdict, a wait or a refusal, and that a press agrees with what the page calls Ready.
- Tests show that a good plan, allowance, note, new name or raising of the bell is accepted, and that the diary records each deed.
- Tests cover signing in, giving out roles and who can see what, and show that inviting or joining again doesn't get round a ban. The server checks on every change that only a mason sets someone else's name, and that only an admin renames someone who has joined.
- Lost replies, crashes and simultaneous moves are simulated. A stone or a press that's sent again is laid once, and two changes at once end as if one had come first.

## Limits
- **The rehearsal never goes back.** It keeps laying the lowest, then leftmost, chalked stone that would stand, and lets the mortar cure each time. Where it says No order found, another order might work.
- **Rounding can favor the right.** If an odd load is centered exactly between two or four supports that mirror each other, the rightmost takes the odd hundredweight. A bell of odd weight is always such a load, so it can suit a tower and not its mirror image.
- **A difficult design is slow.** With 60 stones chalked on a tower of 160, the server judged a press of 20 stones in 70 ms, and Chromium worked out all the states in 90 ms. But on a design whose lowest 19 stones kept the rehearsal retrying, a press took 0.6 s, and so did the states. All other changes wait for a press.
- **The game knows accounts, and not people.** Someone with two email addresses gets two allowances, and two accounts can have the same name.
- **The proofs take it that time goes forward.** If the server's clock is set back by over a minute, cured mortar can count as fresh again. A tower that relies on it is then overloaded, and refuses any change that leaves it so, until the clock catches up.
- **The proofs trust Stet's store and its sign-in.** They also take it that no sum of loads overflows, which is tested on heaps of up to 401 stones.
- **Old towers aren't weighed again at a start.** If a release divides loads differently or lowers a limit, a tower that was saved before it may refuse every change.
- **Some names in the diary can't be changed.** A line that gave an allowance before admins could rename anyone keeps the name that it was saved with. A deleted invitation's lines keep its last name.
- **Your own unsaved typing can disturb a notice that quotes it,** since Stet draws that notice as one piece. Nobody else sees it.

## Putting it online
Stet's pages are still experimental. For a hosting service, run `stet release --verify --target x86_64-linux-gnu`. Then run `stet deploy docker`, which adds a Dockerfile and out/backup. Ship everything in out/, and give it these settings.

- HOST=0.0.0.0 serves other machines, and PORT is 8080 by default. HOSTS lists the names that people call the server by, separated by commas. It refuses any other, apart from an address or a local name such as localhost.
- STET_BEHIND_PROXY=https says that a proxy in front of it handles TLS. With no proxy, set it to `none`, and passwords and cookies then travel unencrypted.
- DATA is the folder that it saves in, which has to be on a disk that lasts. After the first start, set DATA_THERE=1, so that it won't start empty if that disk is missing. Back it up with `out/backup --from FOLDER --to NEW_FOLDER`, and never with cp.
- ADMIN_EMAIL and ADMIN_PASSWORD add an admin. Use an address that's yours, since its mail can reset the password. If no admin can sign in, a new address adds another.
- SMTP is the mail relay's HOST:PORT, and SMTP_LOGIN is user:password@HOST if it needs a login. MAIL_FROM is the sender's address, and SITE_URL is where a mail's links lead.

## Stet's parts
The page uses the starter's look, data_table, dialog, drafts, notices, toasts, tabs, shortcuts, relative_time, avatar and icons. It leaves out these, which might seem to fit.

| Part | Why it's left out |
|-|-|
| zoomable, panes | The whole site always fits, in a fixed shape, and zoomable's keys and double click would clash with placing a stone. |
| tooltips | Hovering already previews a stone, and its details have to work by touch. |
| undo | A stone that's rubbed out stays in hand, ready to be chalked again. |
| drafts, for a design | It merges in another's save, where a design's has to be refused. |
| data_table, for the chalk | That's a list of buttons, with no columns. |
| dialog's question, for erasing a note | It takes only plain text, and this question has a name in it. |
| toasts, for a press's report | The report has to stay until it's been read. |
