# Left Within Reach

This is a web app for a disabled parent and the people who help her. It tells a helper what to move before they leave, so that she can reach everything she'll need while she's alone.

She lists the *places* in her home, and says which she can reach and how many *spaces* each holds. A small thing takes 1 space, a medium thing 2 and a large thing 4. She also lists her *routines*, such as the baby's bath, and ticks those that she'll do before the next visit. A thing is *needed* if a ticked routine lists it, or if it's *always needed*, as her medicine is.

The helper's list has a *step* for each needed thing that she can't reach. To make room, a step may first clear away a *spare*, which is a thing that she doesn't need, to *storage*, which is any place that she can't reach. If a thing is *lost*, meaning that nobody has recorded its place, the list asks them to find it. If it fits nowhere, the list says "no room".

She can mark a thing "Keep cold" or "Keep from the child". It then only *suits* a cold place or a childproof one. If it's recorded anywhere else, a *warning* says so, and says where to put it. NOTES.md has the rules in full.

## Try it
Run this in the project's folder, and open http://127.0.0.1:8081 once it has started. It needs no settings, and it prints each email instead of sending it.

    stet run --watch

1. Choose "Create an account", and join as Maya, with maya@example.com and a long password. Enter the code that the terminal prints, and press "Join" again. Then press "Set up my home".
2. Under Places, add Top shelf, in the room Kitchen, with 4 spaces. Add Counter in the same way, but switch on "I can reach this on my own".
3. Under Things, add Oats, and choose Top shelf for "Where is it now?"
4. Under Routines, add Breakfast, and type Oats under "What it needs".
5. On Today, tick Breakfast. The banner says "Not ready yet".
6. Under Helpers, invite sam@example.com.
7. In a private window, join as Sam with that address, and press "Help Maya". Sam's list says "Take Oats from Top shelf (Kitchen) to Counter (Kitchen)."
8. Press "Done". The banner on Today now says "Ready", for both of them.

## Limits
**What the app knows**
- It only knows what people record, so it asks a helper to take a last look before they sign off.
- If a warning's "Put it in" changes or goes before Done is pressed, nobody is asked to put the thing back. Say that a helper carries spare milk to the top of the fridge, and she then ticks a routine that needs it. The home can say "Ready" while the milk is out of her reach, unless the helper records where it is.
- If a page's connection dies silently, it goes on showing its last verdict for about 40 seconds.

**When the list says "no room" too soon**

The list doesn't try every arrangement, so a person can sometimes find room where it can't, especially if storage is nearly full. It's also worked out again after each Done, so its steps can change.
- A warning's Done can cost a needed thing its step, even with plenty of storage. Say that a knife is put away on the counter, where her inhaler was to go. The inhaler may then be sent to the only place that holds the tub, which gets "no room".
- If storage is tight, even putting away a spare can leave a needed thing with no room, in a home that would have become ready.
- An always-needed thing that fits nowhere can cost another thing its room. If her insulin has no cold place within reach, the list places all her always-needed things first, and a small one may take the only place that holds a large thing.
- The list doesn't look several warnings ahead. Say that her insulin needs the knife's place, and the knife needs the juice's. A step may clear the juice and bring a razor there. The knife and the insulin then keep their warnings, and neither gets a place.
- "No room" always says that something needed is in the way, even when the real trouble is that a spare has no suitable storage. Taking that spare elsewhere and recording it may be enough.

**Screens that can mislead**
- Making a place cold offers to mark the things in it "Keep cold". If someone records another thing there while that offer is switched on, the offer gains it, and Save marks it too.
- If someone moves a thing while another person is being asked where it is now, that person's next tap isn't stopped, and it replaces the newer record.
- "Next visit in …" rounds down, so a visit in 47 hours reads "in 1 day". The exact time is under it.

**Sizes**
- A home has one parent, and up to 50 places of 1 to 200 spaces, 200 things, 30 routines of 1 to 40 things, and 20 helpers and invitations. A name has up to 60 characters, and a note 300.
- A crowded home at those limits can take several seconds to list.
- The history has a home's latest 300 moves, ticks, changes of reach and sign-offs. The last sign-off is no longer shown once it has gone from there.
- Invitations aren't emailed, so she has to ask a helper to sign in.

## What's proved
`stet prove` proves these for every home. The proofs trust Stet's store and its sign-in, and say nothing of a call that panics or is slow. They stop at what the server sends.

**The verdict and the warnings** (src/readiness, marks, today and visits)
- The home is "Ready" exactly when a routine is ticked and every needed thing is recorded in a place that she can reach.
- Each marked thing that's recorded where it doesn't suit has one warning, and nothing else has.
- Only a helper signs off, and only if their page sends back the true verdict and warnings.

**One list, as the server sends it** (src/planner)
- Each needed thing that she can't reach is listed exactly once: with a step, as lost, or as having no room.
- A step only brings such a thing, to a place that she can reach. It never clears away a needed thing, and puts nothing where it doesn't suit.
- If nothing else changes, the steps fit and are accepted in the order given. She's then only missing what was called lost or without room.
- Room is only held for lost things that she always needs, in suitable places within her reach. After all the steps it's still free, or has only spares in it.
- A warning only sends its thing to a place that suits it, and never takes a needed thing out of her reach. The warnings' places fit beside the steps, and if nothing else changes, their Dones are accepted in any order.
- The warning for an always-needed thing that no step moves gets a place, unless the steps and the other warnings leave none. So does any other such warning, if no room is being set aside for a lost thing or for after the warnings.

**"No room"**, unless the plan had to change because of a warning, when this is only tested
- The list only says "no room" if, after its steps, no suitable place within reach has that much free. Room that's held for a lost thing counts as taken, except against an always-needed thing.
- An always-needed thing doesn't get "no room" if it would have fitted just before an ordinary thing is brought.
- If each spare within reach suits a place in storage that could hold all those that suit it, then clearing them wouldn't help either. A lost thing that she always needs then has room held, unless other always-needed things could crowd it out by themselves.

**Done, from a screen of any age** (src/checklist)
- No Done overfills a place, puts a thing where it doesn't suit, or takes a needed thing out of her reach. That's checked on every call, and it's proved that the checks are enough. Undo and moves by hand skip the last two, since they say where a thing really is.

**What's saved** (src/state), which the store also checks at every save
- Only the parent changes her places, things, routines and ticks, or invites anyone. Only she and her helpers record where things are, or when the next visit is.
- Nobody becomes a helper except by using an invitation to their own address. Nobody writes history in another's name, or rewrites it.
- No place is overfull, and nothing mentions a place or a thing that has gone.

**Who sees what**, from the queries that src/privacy lists
- Someone who doesn't belong to a home is told nothing of its places, things, routines or next visit. Unless they're invited, they can't tell that it exists.
- An address is only shown to its owner, to a parent whom they help or who typed it in an invitation, and to someone whom they've invited.
- A name is only shown to its owner, to someone whom they've invited, and in a home that they belong to or are in the history of.

## What's only tested
`stet test --scripts` runs the tests, which need Node 22.15 or later, Chromium and Python.
- Scenes test what the page draws and how things and places are named on it, including the example above. They also test "put it back", that an open page keeps a warning's place, and that a page which knows it's out of date gives no verdict.
- Which place is picked, which spare is cleared and which steps wait are tested on examples and generated homes.
- That the list finds room whenever there's a way, given enough storage, is tested against a search on small homes. So is who gets room first once warnings are counted. Those tests miss rare homes, such as the ones under Limits.
- That a spare in held room has storage to go to, and that warnings leave lost things their room, are only tested.
- So are joining, signing in, resetting a password, the size limits, that her valid edits are accepted, that each event reaches the history, and what a save's reply gives away.
- Other tests try lost replies, people acting at once, crashes, and strangers who call the server directly.
- The scripts in test/ fill a home to its limits on the built server, and open a home that an older release saved.

## The code
The server is in src/, the page is in site/, and share/ is for both. To follow a list from the home to the screen, start at the top of src/planner.stet. src/household, marks, readiness and moves have the other rules, src/state has what's saved, and src/access says who may see it. AGENTS.md has the habits to keep.

The page uses Stet's look, icons, avatar, data_table, dialog, toasts, menus, combobox and relative_time. It leaves out combobox's MultiSelect, whose Enter picks the first suggestion and which ends a name at any comma. It leaves out sortable, since a tap is easier than a drag with one hand, and tooltips, which a phone can't show. It leaves out tabs, since each screen has its own address, and tree_view, since shelves above and below a line show reach better than a tree does.

## Putting it online
Stet's pages are experimental, and `stet doc KNOWN.pages` lists their known bugs. A server from `stet build` starts with no settings, but nobody can join until it can send mail, or is given `SMTP=log` to print it. Take a backup before you upgrade, since an older release may not open what a newer one has saved.

For a hosting service, run `stet release --verify --target x86_64-linux-gnu` and then `stet deploy docker`, which adds a Dockerfile and out/backup. Ship everything in out/, and give it these settings. `stet doc DEPLOY BACKUPS` has the rest.
- HOST=0.0.0.0 serves other machines, and PORT is 8080 by default. HOSTS lists the names that people call it by, separated by commas, such as notes.example.com or a router's nas.lan or nas.fritz.box. The server refuses any other, apart from an address or a local name such as localhost.
- STET_BEHIND_PROXY=https says that a proxy in front of it handles TLS. With no proxy, as on a local network, set it to `none`. Passwords and cookies then travel unencrypted.
- DATA is the folder that it saves in, which has to be on a disk that lasts. After the first start, set DATA_THERE=1, so that it won't start empty if that disk is missing. Back it up with `out/backup --from FOLDER --to NEW_FOLDER`, and never with cp.
- SMTP is the mail relay's HOST:PORT, and SMTP_LOGIN is user:password@HOST if it needs a login. MAIL_FROM is the sender's address, and SITE_URL is where a mail's links lead.
