# Raise the Bell Tower

A cooperative building game. Townspeople each lay a few stones a day on a tower that has to stay balanced while its mortar cures, until it can carry the bell. A master mason sets the ground, the height and the allowances. The app's "How to build" screen teaches the game, and NOTES.md has the rules.

    ADMIN_EMAIL=you@example.com ADMIN_PASSWORD=… stet run --watch

Open http://127.0.0.1:8081, sign in as that admin, and found a tower, or make someone a mason under People. Anyone can join as a builder with a mailed code, which `stet run` prints. Admins can demote or disable each other. This needs Node 22.15 or later.

To check it, run `stet prove --thorough` and `stet test --thorough --scripts`.

## How weight is passed down
A stone is 1 to 5 spans wide. For each span it weighs 10 cwt and may bear 120, or 40 while its mortar is fresh, counting its own weight. From the top down, each stone spreads its load over the spans that hold it up, as evenly as the law of the lever allows. The shares are whole numbers, and each remembers where it presses, so rounding neither loses weight nor moves its center.

That's in share/, which the server decides with and the page previews with. Start at share/survey.stet. src/state.stet has the saved data and its rules, src/access.stet says who may do what, and site/ is the page.

## What's proved
For any stones, whenever a survey of them finishes:
- With or without the bell, the loads on the ground add up exactly to the weight above, none is negative, and together they're centered exactly under it.
- A tower passes just when no stone is too high, none overlap, and the survey finds none in trouble. A stone that passes is within its limit, and its load is centered within the supports that the survey found.
- Fresh mortar bears less, and time never lowers a stone's limit.

For every mutation, and also checked as each change is saved:
- Stones and plans only change if the tower then passes, and the bell is only raised if it passes its trial. These hold because the server runs those checks on every call, and refuses if they fail.
- Nobody lays more than their allowance on a tower in a day, and no stone is backdated or put in another's name.
- Only a mason founds a tower. Only its own mason removes a stone, changes its plan or allowances, or raises its bell, and only an admin takes it over.
- No tower is deleted, and a finished one never changes. No diary entry is put in another's name or rewritten, except that the mason may erase a note.

## What's only tested
- Each stone's own weight, center and limit, finding its supports, and how much of its load each gets. That's checked against sums done by hand. Random towers are also checked to be centered over what holds them at every course, and to put nothing on water.
- That the bell's trial asks for the full height and a level seat, that mortar takes 24 hours, that a day turns at midnight UTC, and which allowance is a builder's.
- That a sound move is accepted, that a refused one costs nothing, and that the diary records each deed.
- Who can see what, accounts, simultaneous moves, lost replies and restarts.
- Everything that the page shows.

## Stet's parts
The page uses the starter's look, data_table, dialog, toasts, tabs, shortcuts, relative_time, avatar and icons. It leaves out:
- zoomable, since the whole site always fits, and its arrow keys and double click would clash with placing a stone.
- tooltips, since hovering already previews a stone, and a stone's details have to work by touch.
- panes, since the picture has a fixed shape and the cards beside it gain nothing from more room.

## Putting it online
Stet's pages are experimental, and `stet doc KNOWN.pages` lists their known bugs.

For a hosting service, run `stet release --verify --target x86_64-linux-gnu` and then `stet deploy docker`, which adds a Dockerfile and out/backup. Ship everything in out/, and give it these settings. `stet doc DEPLOY BACKUPS` has the rest.
- HOST=0.0.0.0 serves other machines, and PORT is 8080 by default. HOSTS lists the names that people call it by, separated by commas, such as notes.example.com or a router's nas.lan or nas.fritz.box. The server refuses any other, apart from an address or a local name such as localhost.
- STET_BEHIND_PROXY=https says that a proxy in front of it handles TLS. With no proxy, as on a local network, set it to `none`. Passwords and cookies then travel unencrypted.
- DATA is the folder that it saves in, which has to be on a disk that lasts. After the first start, set DATA_THERE=1, so that it won't start empty if that disk is missing. Back it up with `out/backup --from FOLDER --to NEW_FOLDER`, and never with cp.
- ADMIN_EMAIL and ADMIN_PASSWORD add an admin. Use an address that's yours, since its mail can reset the password. If no admin can sign in, a new address adds another.
- SMTP is the mail relay's HOST:PORT, and SMTP_LOGIN is user:password@HOST if it needs a login. MAIL_FROM is the sender's address, and SITE_URL is where a mail's links lead.
