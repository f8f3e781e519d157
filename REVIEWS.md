# Reviews

## 2027-01-08, at 79b0934, after "Lay the Ready stones with one press"
One small bug was found. No stone, allowance or load came out wrong, and nothing saved was lost.

"2: 9–12" is a stone in course 2 on spans 9 to 12. Mabel is the tower's mason, and Ann is a builder.

### Bugs
**1. A press isn't reported once the bell is raised.** This is minor, since the stone is laid and paid for once, and the diary has it.
- **Input.** On firm ground, with a height of 2 and a bell of 20 cwt on spans 9–12, the design is 1: 9–12 and 2: 9–12, and the first is built. Ann presses "Lay 1 Ready stone", and the reply is lost (`set_network(:lost_reply(1))`). Mabel raises the bell before the page sends the press again.
- **Right answer.** "Your last press laid 1 stone." The ticket and NOTES.md say that a press that's sent again "reports what it did lay". They take the button off a finished tower, but not the report.
- **What it did.** Stone 2 was laid, but Ann's page never showed a report or a notice, in Chromium or in the simulated browser. With no lost reply the report shows, and then vanishes when the bell is raised, though NOTES.md says that it stays "until the next press, or until the builder leaves it".

### Known gaps that could hurt a user, for the owner to decide
Each was tried. All but the last follow from README.md or NOTES.md.
- **One person can have many allowances.** With an allowance of 2, ann@ and ann+2@ each pressed and laid 2 stones that day. Anyone may join.
- **An abusive name stays for good.** After an admin had erased its owner's note and disabled them, the diary still showed the name. Nobody can change it.
- **A press can lay fewer than its button says, with nobody else building.** On firm ground, with a height of 3, 1: 10–11 and 2: 9–12 fresh, and 3: 9–10 and 3: 11–12 chalked, "Lay 2 Ready stones" stars both and lays one. It says why, and costs one.
- **A clock that's set back stops the work.** The ticket's arch was built to course 6, just after course 2 had cured, and the clock went back an hour. Stone 4 then showed 125%, and even a stone at 1: 1, far from it, was refused.
- **A bell of odd weight can suit a tower and not its mirror image.** With a height of 4 and 319 cwt on spans 9–12, cured stacks on 9 and 10–12 carry it, and stacks on 9–11 and 12 don't.
- **A design that keeps the rehearsal retrying is slower than README.md's figures.** With 113 stones standing and 60 chalked, of which the lowest 19 can't be laid, judging a press of 14 took 0.6 s in an optimized build, apart from the server, against 70 ms there. All other changes wait for a press. Working out the states took as long.
- **A lost reply doesn't always end in a report.** If Ann reloads before it's sent again, her session ends, or every reply is lost for two minutes, she's only told that the press may not have been saved. Its stones were laid once, but she isn't told how many, or of any that were passed over.

### What else was tried, and was right
- **Presses in scenes:** an outage of five minutes after one arrived, Enter held down, the allowance coming back at midnight without a reload, and the design rubbed out, its places taken or the bell raised while one was on its way. One that laid nothing still laid nothing when it was sent again after a restart, with its stones Ready by then. A visitor's press was refused, a stone listed twice was laid once, and two builders who used one key each got their own report.
- **The built server:** eight presses at once, each sent twice, and again after `kill -9`, laid just the allowance and repeated their reports. It refused 21 places and places off the site, escaped markup in a note, and drew no tower for a visitor.
- **Loads:** every load that a stone can bear, at every center and on every set of supports (37 million). Each share pressed within its own span.
- **The page:** chalk drafts through a lost reply, a reload, Back and full storage, inviting someone who has joined and joining when invited, 500 random steps in two tabs, and pictures at 360, 800 and 1280 pixels, one of them in dark mode.

Not tried: towers that an earlier release saved, and a real phone.
