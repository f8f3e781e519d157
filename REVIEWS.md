# Reviews

## 2027-01-08, at 79b0934, after "Lay the Ready stones with one press"
One small bug was found. No stone, allowance or load came out wrong, and nothing saved was lost.

"2: 9–12" is a stone in course 2 on spans 9 to 12. Mabel is the tower's mason, and Ann is a builder.

### Bugs
**1. A press isn't reported once the bell is raised.** This is minor, since the stone is laid and paid for once, and the diary has it.
- **Input.** On firm ground, with a height of 2 and a bell of 20 cwt on spans 9–12, the design is 1: 9–12 and 2: 9–12, and the first is built. Ann presses "Lay 1 Ready stone", and the reply is lost (`set_network(:lost_reply(1))`). Mabel raises the bell before the page sends the press again.
- **Right answer.** "Your last press laid 1 stone." The ticket and NOTES.md say that a press that's sent again "reports what it did lay". They take the button off a finished tower, but not the report.
- **What it did.** Stone 2 was laid, but Ann's page never showed a report or a notice, in Chromium or in the simulated browser. With no lost reply the report shows, and then vanishes when the bell is raised, though NOTES.md says that it stays "until the next press, or until the builder leaves it".

### Known gaps that could hurt a user, for the owner to decide
Each was tried. All but the last follow from README.md or NOTES.md.
- **One person can have many allowances.** With an allowance of 2, ann@ and ann+2@ each pressed and laid 2 stones that day. Anyone may join.
- **An abusive name stays for good.** After an admin had erased its owner's note and disabled them, the diary still showed the name. Nobody can change it.
- **A press can lay fewer than its button says, with nobody else building.** On firm ground, with a height of 3, 1: 10–11 and 2: 9–12 fresh, and 3: 9–10 and 3: 11–12 chalked, "Lay 2 Ready stones" stars both and lays one. It says why, and costs one.
- **A clock that's set back stops the work.** The ticket's arch was built to course 6, just after course 2 had cured, and the clock went back an hour. Stone 4 then showed 125%, and even a stone at 1: 1, far from it, was refused.
- **A bell of odd weight can suit a tower and not its mirror image.** With a height of 4 and 319 cwt on spans 9–12, cured stacks on 9 and 10–12 carry it, and stacks on 9–11 and 12 don't.
- **A design that keeps the rehearsal retrying is slower than README.md's figures.** With 113 stones standing and 60 chalked, of which the lowest 19 can't be laid, judging a press of 14 took 0.6 s in an optimized build, apart from the server, against 70 ms there. All other changes wait for a press. Working out the states took as long.
- **A lost reply doesn't always end in a report.** If Ann reloads before it's sent again, her session ends, or every reply is lost for two minutes, she's only told that the press may not have been saved. Its stones were laid once, but she isn't told how many, or of any that were passed over.

### What else was tried, and was right
- **Presses in scenes:** an outage of five minutes after one arrived, Enter held down, the allowance coming back at midnight without a reload, and the design rubbed out, its places taken or the bell raised while one was on its way. One that laid nothing still laid nothing when it was sent again after a restart, with its stones Ready by then. A visitor's press was refused, a stone listed twice was laid once, and two builders who used one key each got their own report.
- **The built server:** eight presses at once, each sent twice, and again after `kill -9`, laid just the allowance and repeated their reports. It refused 21 places and places off the site, escaped markup in a note, and drew no tower for a visitor.
- **Loads:** every load that a stone can bear, at every center and on every set of supports (37 million). Each share pressed within its own span.
- **The page:** chalk drafts through a lost reply, a reload, Back and full storage, inviting someone who has joined and joining when invited, 500 random steps in two tabs, and pictures at 360, 800 and 1280 pixels, one of them in dark mode.

Not tried: towers that an earlier release saved, and a real phone.

## 2027-01-08, at a20af74, a second look
This looked where the review above didn't: upgrades, damaged data, accounts, the mason's forms and odd text. One small bug was found, in how names are shown. No stone, allowance or load came out wrong, and nothing saved was lost. The program hasn't changed, so the bug above is still open.

### Bugs
**1. A name can scramble the words and numbers after it, or draw over other people's lines.** This is minor, since what's saved is right. But anyone may join, and a name can never be changed. Each case was seen in Chromium.
- **Input.** A builder has one of these names, and lays a stone, writes a note or is given an allowance.
  - (a) An ordinary right-to-left name: Sarah in Hebrew, `"\u{5E9}\u{5E8}\u{5D4}"`, written NAME below. Mabel gives her 5 stones a day.
  - (b) A name that ends in a right-to-left override, `"Eve\u{202E}"`. Mabel gives her 20 stones a day. Someone else joins from fay@example.com as `"ann (ann@example.com)\u{202E}"`.
  - (c) A letter with 99 accents, `"Z" + "\u{301}\u{308}\u{302}".repeat(33)`.
- **Right answer.** "mabel gave NAME 5 stones a day.", "Laid by NAME, 5 minutes ago", "mabel gave Eve 20 stones a day." and "(fay@example.com)", with each name kept to its own line. Refusing (b) and (c) would do too. The diary is everyone's record of what the mason did, and an admin goes by the address when giving out roles.
- **What it did.**
  - (a) The diary showed "mabel gave 5 NAME stones a day.", and her stone's card "Laid by 5 ,NAME minutes ago".
  - (b) Mabel's own line, with her mark, showed "mabel gave Eve.yad a senots 02", and Eve's stone was told backward too. On People, the row with "Make admin" showed "ann (ann@example.com)(moc.elpmaxe@yaf)", so the only address that could be read was the false one. The crew's table showed addresses rightly.
  - (c) A streak some 280 pixels high ran up through the mason's note, the note field and the tower's figures, and through five other rows on People.

### Gaps that could hurt a user, for the owner to decide
Each was tried.
- **The button can lead a crew into a dead end on a design that could be built.** On firm ground, with a height of 4 and a bell of 120 cwt on spans 9–12, take 1: 9–13, 2: 8–9, 3: 7–11, 4: 8–12 and 2: 10–13. Laid in that order, a day apart, they took the bell. As a design they're No order found, as README.md allows. Two presses then laid courses 1 and 2 with no warning, and a day later nothing was Ready, since 3: 7–11 would now tip 2: 8–9.
- **A finished tower's name stays for good,** even an abusive one. Neither its mason nor an admin could change it, and a tower is never deleted.
- **A mason can let back in a builder whom an admin has disabled.** The builder then signed in and laid a stone. NOTES.md only says that masons "invite or disable".
- **"Find a builder" doesn't search addresses,** though NOTES.md has the mason give stones by address. In a town of 62, "b57@example.com" found nobody, while that builder's row shows it.
- **A tower from before the rounding changed can refuse every stone.** The release at c7c6afa accepted 1: 11–13, 2: 10–11, 2: 13–14 and 3: 10–14. After the upgrade, even 1: 1 was refused with "Stone 2 would tip to the left". The mason could still remove stone 4. The ticket at ead9a9a accepted this, as no town was playing yet, so it only matters if one was.

That ticket also settled two of the gaps in the review above: the clock that's set back, and an allowance for each address.

### What else was tried, and was right
- **Upgrades,** with built servers, from c7c6afa and 5299e9c. Stones, allowances, diaries, designs and sessions were kept, and a stone that was sent again across the upgrade was laid once. Going back to c7c6afa was refused at the start.
- **The data folder:** it refused to start on a journal that was cut in half, missing or had one bit changed, on a folder that another server was using, and on an empty one with DATA_THERE. A linked folder worked. A new ADMIN_EMAIL added an admin, and an invited builder's address didn't.
- **Physics:** 28,000 random placements and removals, on 400 towers with random water, all got the answer that a separate model of README.md's rules gave. That was on the built server, so all mortar was fresh. A scene built 240 stones, with every footing at just 100%.
- **Accounts:** two admins removing each other at once, in 13 timings, always left one. A mason couldn't re-invite or delete an invited admin, or rename someone who had joined. A builder who was disabled with the page open got nothing more, and a demoted mason lost the addresses at once. The next person at a shared browser got neither a half-written note nor a chalk draft.
- **The mason's forms:** a plan's draft, an allowance and the bell's question, each overtaken by another change; founding through a lost reply and a reload; leaving while a design was being saved; Back during "Remove stone 1?"; and allowances such as "2e" and "-1".
- **The page:** a refusal that arrives while another stone is inspected, a note typed while the last is being posted, the diary's pages at just 15 notes and after the clock went back, and the keys after the focused chalk or button has gone.

Not tried: a real mail relay, `stet deploy` and its backups, and a real phone.
