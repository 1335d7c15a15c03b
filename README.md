# Left Within Reach

A household list that tells a disabled parent's helpers what to move before they leave, so she can reach everything she'll need alone.

She lists her places, things and routines, invites her helpers, and ticks what she'll do before the next visit. The departing helper gets a list of what to bring down, where to put it and what to clear first. She can mark what has to be kept cold or from the child, and the list then keeps to places that suit, and says where to put away whatever is in the wrong one. Helpers sign off with a note, and a history says who moved what. NOTES.md has the rules, and what was decided where the brief is silent.

Steps that aren't waiting for another may be done in any order, and so may warnings. An open page keeps the place that it gave each warning while that's still right. But the steps are worked out again after each Done, and the list may then name a different place or, rarely, say "no room" for something that had a step before. REVIEWS.md has examples.

    stet run --watch    # serves it at http://127.0.0.1:8081, and prints the code that joining asks for
    stet test           # runs the tests, which need Node 22.15 or later, and Chromium
    stet prove          # proves the claims

It needs no settings or data. Create an account and choose "Set up my home". A server from `stet build` also starts with no settings, but nobody can join until it can send mail (see below), or is given `SMTP=log` to print it.

## What's proved
A proof covers the calls that return, so it says nothing of a panic or of timing. The proofs about the server trust Stet's store, and that sign-in found the right person. They stop at what the server sends, and what the page draws from that is only tested.

**What's saved.** These hold for every mutation, including any that's added later (src/state.stet).
- Only the parent changes her places and things with their marks, her routines and ticks, or invites anyone. Only she and her helpers change where things are, or when the next visit is.
- Nobody becomes a helper except by using up an invitation to their own address. An account's name and address never change, and a closed home keeps no helpers or invitations.
- No place is overfull, and nothing mentions a place or a thing that has gone (src/soundness.stet). A mutation refuses before it gets that far. That a valid move is accepted is proved too, and that her valid edits are is only tested.
- Nobody writes history in another's name or rewrites an entry, and it only gets shorter when it's over its limit or the home is closed. That it's the oldest entry which goes, and that each event is written at all, are only tested.

**The verdict.**
- A tick is saved as she gave it, and changes no other routine (src/routines.stet). That her other edits keep her ticks is only tested.
- It's "ready" exactly when a routine is ticked, and everything that's needed is recorded in a reachable place, so never while a needed thing is lost (src/readiness.stet).
- Each marked thing that's recorded where it doesn't suit has one warning, with its name and mark, and nothing else has (src/marks.stet). Their order and wording, and how the place is named, are only tested.
- That verdict and those warnings, on the saved home, are what her and her helpers' Today screens are sent (src/today.stet). The tallies and the signs beside each thing are only tested.
- Only a helper signs off, and only if their page sends back the true verdict and warnings, which are also what the history records (src/visits.stet, src/state.stet). That such a sign-off is accepted, that "Before you go" shows the warnings, and that she's shown what wasn't put away, are only tested.
- The last look before a sign-off leaves out none of the always-needed or ticked things that the page was sent (site/src/signing_off.stet). That it's sent them all, and draws them, is only tested.

**The list** (src/planner.stet, src/planner/sparing.stet). These rules, and those for warnings below, are about one list, as the server sends it. A new one is worked out after each Done, and it isn't proved to keep the last one's steps or places. The wording, with its names of things and places, and which steps are shown as waiting, are only tested.
- It never clears away a needed thing. Its steps only bring needed things that she can't reach, and only to places that she can.
- Each needed thing that she can't reach is listed exactly once: with a step, as lost, or as having no room. It's called lost just when its place isn't known.
- It brings a thing, clears a spare and holds room only where that thing suits.
- If nothing else changes, its steps fit and are accepted in the order given. She's then missing only what was called lost or without room.
- If steps have to change to leave room for a warning, the rules above are checked on each of them, and it's proved that the checks are enough. So is that no always-needed thing loses its step by the change.
- However old a step is, its Done leaves each needed thing that she could reach where it was, and puts nothing where it doesn't suit (src/checklist.stet). Both are checked on every call, and it's proved that Done goes through the checks and that they're enough. Undo and a move that's recorded by hand skip them on purpose, since they say where a thing really is.

**When there isn't room for everything.** Storage is *ample* if each spare within reach suits an out-of-reach place that could hold all such spares that suit it. These rules don't count room that a warning's Done would take or free. They're proved of a list in a home with no warnings, and of any other unless a warning has changed its steps or its held room, in which case it names what room is kept for. What such a list keeps, and whom it says has no room, are only tested. How well the list packs, which place it picks, and when an unmarked thing gives up a childproof place, are only tested.
- It only says "no room" if, once its steps are done, no suitable place within reach has space for that thing. With ample storage, clearing spares wouldn't help either. A different choice of steps might.
- Room that's held for a lost thing counts as taken, except against a thing that she always needs. Nor does such a thing get "no room" if it would have fitted just before an ordinary thing is brought.
- Room is only held for lost things that she always needs, once each, and in places that she can reach. It's still there after all the steps, either free or under spares. That there's storage for those spares is only tested.
- With ample storage, a lost thing that she always needs only goes without room if other always-needed things could crowd it out by themselves. That it gets room whenever some arrangement of them leaves any is only tested.

**Where a warning says to put a thing** (src/planner/putting_away.stet). These also hold of the places that an open page keeps. Which place is picked or kept, who chooses first, that lost things keep their room, and which warning a line is drawn on, are only tested.
- Only a misplaced thing that no step moves is sent anywhere, and to just one place, which suits it. A needed thing that she can reach is only sent where she still can.
- All that's sent to a place fits in the space that's free there now and after each step, without any that a warning would free.
- A warning only goes without a place if the steps and the other warnings leave none that its thing may be sent to. While room is held for a lost thing, or the planner finds that a warning will make room for something always needed, that's only proved for things that she always needs. That the steps leave her pills a place is only tested.
- If nothing else changes, the server accepts one list's put-away moves in any order. That an open page goes on offering them is only tested.
- However old a warning is, its Done overfills no place, puts nothing where it doesn't suit, and leaves within her reach each needed thing that was (src/checklist.stet). These are checked on every call, as a step's are.

**Who sees what.** src/privacy.stet covers the thirteen queries that it lists, and their refusals. What a mutation's reply gives away is only tested.
- Someone who doesn't belong to a home is refused in the same way whether or not it exists. Apart from an invitation, no query tells them of its places, things, routines or next visit, or that it exists.
- An address is only shown to its owner, to a parent whom they help or who typed it in an invitation, and to someone whom they've invited.
- A name is only shown to its owner, to someone whom they've invited, and in a home that they belong to or are in the history of.
- A home's list of helpers has just its own, and has its invitations only for the parent. No other query about a home depends on who else helps or is invited.
- In any export, a home's contents are only opened for its parent and her helpers, and only the functions that src/main.stet lists can read the table of names and addresses. Nothing stops a new export from reading the lists of helpers and invitations, which is left to the access test.

## What's checked at run time
The store also checks the rules under "What's saved" at every save. When a new release starts, it checks that no saved home is overfull or mentions something that has gone.

## What's only tested
- Everything else on the page, and the wording of refusals. That includes "put it back" after a reload, a closed tab or a sign-out, and that nobody else sees it. Generated scenes try that a routine lists just what she names, that a page which knows it's out of date gives no verdict whatever is pressed, and that each thing is recorded where the page first sent it.
- Given enough suitable storage, the list finds room whenever a search of every suitable arrangement does, both for everything and for the things that she always needs, with the lost ones after those whose place is known. This is tried on generated homes with and without marks, also where a mark's storage is only just enough or missing. So is that nothing is cleared for a lost thing, and that if everything fits, a thing only leaves its spot when it has to.
- On 5,000 small homes with ample storage and many warnings, always-needed things get the steps, places and held room that a search of every arrangement finds, and the other steps fit beside them whenever there's a way. No ordinary Done costs them room that the warnings would make. The planner doesn't search, so it can miss an arrangement: in 150,000 such homes, three had one where a warning could have made more room for an always-needed thing.
- A home with no marks gets the same list as before there were marks, which is tried on 5,000 homes.
- On generated homes where nothing is always needed, the warnings choose the same places as a slow model. Given storage, and no always-needed thing to put away, doing one warning or all of them costs no lost or needed thing its room, unless one that matters more gains it. REVIEWS.md has a home that those tests missed, where it does.
- The offer to mark a cold place's things, the labels on places that don't suit, and that no mark is refused.
- However tight the storage, if no room is held, no single step could bring a thing that has no room, and a step is only offered early if the others would still fit. These are tried on generated homes too.
- If everything fits, it still does each time that the list is worked out again after its first step, unless that step frees storage for a lost thing that had no room.
- Which spot a thing goes to, which spare is cleared, and where that goes.
- Whoever loses a home can't read it by repeating an old call.
- Unique names, the limits on sizes and counts, joining, signing in and resetting a password. Joining and inviting read an address by the same type.
- Stale screens, lost replies, people acting at once, crashes and restarts, strangers and former helpers who call the server directly, and a short search for a request that panics.
- test/largest_home.py fills a home to its limits on the built server, and works through a list of 100 steps, one that's planned around 50 lost things, and one that's full of marks. It also puts away 196 things from their warnings, and plans steps around 48 more.
- test/before_marks.py opens a home that the last release without marks saved. That release can't open data that this one has written, so take a backup before you upgrade.

The app only knows what people record, so it asks the helper to take a last look before they sign off.

## The code
src/household, marks, readiness, moves and planner are the rules, on plain values. src/planner/holding keeps room for lost things, src/planner/giving_way keeps childproof room for dangerous ones, and src/planner/putting_away finds a place for each warning. src/planner/reserving works out the room that's owed to always-needed things once warnings are counted, and src/planner/sparing keeps the steps off it. src/state.stet has what's saved, and src/access.stet who may see it. src/soundness, privacy and the rest of planner/ are only for proofs. The other files in src/ export what the screens in site/src/ call. share/ is for both.

The page uses Stet's look, icons, avatar, data_table, dialog, toasts, menus, combobox and relative_time. It leaves out combobox's MultiSelect, whose Enter picks the first suggestion and which ends a name at any comma. It leaves out sortable, since a tap is easier than a drag with one hand, and tooltips, which a phone can't show. It leaves out tabs, since each screen has its own address, and tree_view, since shelves above and below a line show reach better than a tree does.

## Putting it online
Stet's pages are experimental, and `stet doc KNOWN.pages` lists their known bugs.

For a hosting service, run `stet release --verify --target x86_64-linux-gnu` and then `stet deploy docker`, which adds a Dockerfile and out/backup. Ship everything in out/, and give it these settings. `stet doc DEPLOY BACKUPS` has the rest.
- HOST=0.0.0.0 serves other machines, and PORT is 8080 by default. HOSTS lists the names that people call it by, separated by commas, such as notes.example.com or a router's nas.lan or nas.fritz.box. The server refuses any other, apart from an address or a local name such as localhost.
- STET_BEHIND_PROXY=https says that a proxy in front of it handles TLS. With no proxy, as on a local network, set it to `none`. Passwords and cookies then travel unencrypted.
- DATA is the folder that it saves in, which has to be on a disk that lasts. After the first start, set DATA_THERE=1, so that it won't start empty if that disk is missing. Back it up with `out/backup --from FOLDER --to NEW_FOLDER`, and never with cp.
- SMTP is the mail relay's HOST:PORT, and SMTP_LOGIN is user:password@HOST if it needs a login. MAIL_FROM is the sender's address, and SITE_URL is where a mail's links lead.
