# Left Within Reach

A household list that tells a disabled parent's helpers what to move before they leave, so she can reach everything she'll need alone.

She lists her places, things and routines, invites her helpers, and ticks what she'll do before the next visit. The departing helper gets a list of what to bring down, where to put it and what to clear first. They sign off with a note, and a history says who moved what. NOTES.md has the rules, and what was decided where the brief is silent.

    stet run --watch    # serves it at http://127.0.0.1:8081, and prints the code that joining asks for
    stet test           # runs the tests, which need Node 22.15 or later, and Chromium
    stet prove          # proves the claims

It needs no settings or data. Create an account and choose "Set up my home". A server from `stet build` also starts with no settings, but nobody can join until it can send mail (see below), or is given `SMTP=log` to print it.

## What's proved
- **Only the parent changes her places, things, routines and ticks,** or invites anyone. Nobody becomes a helper except by using up an invitation to their own address. Only she and her helpers change where things are or when the next visit is, and nobody writes history in another's name or rewrites an entry. These hold for every mutation (src/state.stet).
- **The verdict is "ready" exactly when** a routine is ticked, and everything that's needed is recorded in a reachable place (src/readiness.stet). Loading the home and drawing the verdict are only tested.
- **The plan never clears away a needed thing.** It only brings needed things that she can't reach, and only to places that she can. Each such thing has a step, or is listed as lost or as having no room (src/planner.stet). That it finds room, and that its steps fit, are only tested.
- **Recording a step leaves each needed thing that she could reach where it was,** however old the step is (src/moves.stet). That's checked on every call, and the check is proved to be enough. That Done goes through it is only tested. Undo and a move that's recorded by hand skip it on purpose, since they say where a thing really is.
- **A home's contents are only opened for its parent and her helpers,** and for the store's own checks (src/access.stet, src/main.stet). Who can see names, addresses and the list of helpers is only tested.

## What's checked at every save
No place is overfull, nothing mentions a place or a thing that has gone, an account's address never changes, the history only loses entries when it's full, and a closed home keeps no helpers. A change that broke one of these would be refused.

## What's only tested
- Everything on the page, and the wording of refusals.
- On generated homes, the plan can be followed in order. Given enough storage, it finds room whenever a search of every arrangement does.
- Stale screens, lost replies, people acting at once, crashes and restarts, and strangers who call the server directly.
- test/largest_home.py fills a home to its limits on the built server, and works through a list of 100 steps.

The app only knows what people record, so it asks the helper to take a last look before they sign off.

## The code
src/household, readiness, moves and planner are the rules, on plain values. src/state.stet has what's saved, and src/access.stet who may see it. The other files in src/ export what the screens in site/src/ call. share/ is for both.

The page uses Stet's look, icons, avatar, data_table, dialog, toasts, menus, combobox and relative_time. It leaves out sortable, since a tap is easier than a drag with one hand, and tooltips, which a phone can't show. It leaves out tabs, since each screen has its own address, and tree_view, since shelves above and below a line show reach better than a tree does.

## Putting it online
Stet's pages are experimental, and `stet doc KNOWN.pages` lists their known bugs.

For a hosting service, run `stet release --verify --target x86_64-linux-gnu` and then `stet deploy docker`, which adds a Dockerfile and out/backup. Ship everything in out/, and give it these settings. `stet doc DEPLOY BACKUPS` has the rest.
- HOST=0.0.0.0 serves other machines, and PORT is 8080 by default. HOSTS lists the names that people call it by, separated by commas, such as notes.example.com or a router's nas.lan or nas.fritz.box. The server refuses any other, apart from an address or a local name such as localhost.
- STET_BEHIND_PROXY=https says that a proxy in front of it handles TLS. With no proxy, as on a local network, set it to `none`. Passwords and cookies then travel unencrypted.
- DATA is the folder that it saves in, which has to be on a disk that lasts. After the first start, set DATA_THERE=1, so that it won't start empty if that disk is missing. Back it up with `out/backup --from FOLDER --to NEW_FOLDER`, and never with cp.
- SMTP is the mail relay's HOST:PORT, and SMTP_LOGIN is user:password@HOST if it needs a login. MAIL_FROM is the sender's address, and SITE_URL is where a mail's links lead.
