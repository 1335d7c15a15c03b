# Reviews

## 2027-01-09, after "Say where to put it away" (d71989c)
Four bugs, each seen on the page in a scene. None lost data, leaked anything, or showed "Ready" against what's recorded.

**Tried.** Over 600,000 small generated homes, against a search of every arrangement, and planned again after each Done that was offered. On the built server: strangers, a removed helper, forged and repeated Dones, eight Dones at once, odd names and a restart. On the page: double presses, long names and a phone's width. The slowest full home that a search found takes 3.4 s to list. Joining and resetting a password were only read, apart from making accounts.

Numbers below are spaces. Add places and things in the order given. A thing is unmarked and a place ordinary unless it says otherwise.

### 1. A step puts an ordinary thing in the only safe place for her pills
- **Input.** In the Bedroom she can reach Lockbox (2, childproof) and Basket (4), and can't reach Wardrobe (20, childproof). Always-needed Pills (1, dangerous) are in Basket, and their warning says "Put it in Lockbox (Bedroom)." She ticks a routine, with no spot, that lists Nappies (2), which are in Wardrobe.
- **Right answer.** Nappies go to Basket, which has 3 free, and Pills keep their line. NOTES.md: "Given enough suitable storage, the list never gives an ordinary thing the room that something she always needs would have had". Its open question is about space that a step *needs*, and this one doesn't.
- **What it did.** "Take Nappies from Wardrobe (Bedroom) to Lockbox (Bedroom).", and Pills lose their line. After Done it's "Ready", with Pills still in the child's reach. "Record a new place" then offers only Wardrobe, which she can't reach.
- **Also** when only one can fit. In the ticket's home, always-needed Insulin (1, cold) in Drawer is sent to Fridge door, until she ticks a routine with Milk (4, cold) from Fridge top. Milk then gets Fridge door, and Insulin gets no line.

### 2. A step takes the room that a warning is about to make for something she always needs
- **Input.** In the Kitchen she can reach Counter (4) and Fridge door (2, cold), and can't reach Cupboard (40, childproof) or Fridge top (40, cold). Always-needed Nebuliser (4) and Oats (2) are in Cupboard, and Milk (2, cold) is on Counter. Breakfast lists Milk and Oats, and is ticked.
- **Right answer.** Nebuliser gets Counter once Milk is put away, whichever Done is pressed first, by the same rule as in 1.
- **What it did.** It offers both "Put it in Fridge door (Kitchen)." and "Take Oats from Cupboard (Kitchen) to Counter (Kitchen).", with neither waiting. If Milk is done first, Nebuliser gets a step. If Oats is, both Dones end in "No room within reach for Nebuliser", and she's left without it.

### 3. Warnings can't always be done in any order
- **Input.** In the ticket's home, spare Razor (2, dangerous) is in Basket and spare Juice (2, cold) is in Lockbox. They're sent to Cabinet and Fridge top. A helper puts both there, and presses Done for Juice and then for Razor. Nobody else does anything.
- **Right answer.** Both are recorded, as they are if Razor is pressed first. The ticket and NOTES.md say that warnings "can be done in any order".
- **What it did.** Juice's Done changes Razor's line to Lockbox. Razor's Done gets "That wasn't saved, because this has changed since you opened it. Please check it and try again." A second press records Razor in Lockbox, though it's in Cabinet.
- **Also,** a Done can go altogether. Take Drawer (10) and Fridge (4, cold) within reach, and Cupboard (20, childproof) out of it. Spare Bleach (2, dangerous) is in Fridge, and spare Ham (4, cold) and Juice (2, cold) are in Drawer. Juice is sent to Fridge. After Bleach's Done, Ham is, and Juice has no line.

### 4. With ample storage, a warning's Done costs a needed thing its step, and nothing gains
- **Input.** She can reach Fridge door (Kitchen, 2, cold), Counter (Kitchen, 3, childproof) and Trolley (Bathroom, 4). She can't reach Cabinet (Bathroom, 40, childproof) or Fridge top (Kitchen, 40, cold). She always needs Inhaler (1), in Cabinet, and Insulin (1, cold), in Fridge top. A ticked routine lists Tub (4), in Cabinet, Knife (1, dangerous), in Fridge door, and Milk (2, cold), in Fridge top. Tub, Inhaler and Insulin have steps, and only Milk has no room. A helper presses Done on Knife's "Put it in Counter (Kitchen)."
- **Right answer.** The three steps stay, since they all still fit. README.md, under what's tested, says that doing a warning "costs no lost or needed thing its room, unless one that matters more gains it".
- **What it did.** Inhaler is now sent to Trolley, and it says "No room within reach for Tub". Milk still has none.

### For the owner to decide
NOTES.md allows each of these, but each could hurt her.
- **Should a withdrawn "Put it in" bring a "put it back", as a withdrawn clearing does?** In the ticket's home, with Fridge door full, spare Milk (2, cold) in Drawer is sent to Fridge top. The helper puts it there, and she ticks a routine that lists it before they press Done. The line and its Done vanish with no alert, and the banner says "Ready". "Before you go" does list Milk as in Drawer. But after "Leave anyway" she reads "Everything needed then was within reach.", with Milk out of her reach.
- **Should an always-needed thing that fits nowhere cost another thing its room?** She can reach Trolley (Bathroom, 4) and Basket (Bedroom, 2). Always-needed Inhaler (1) and needed Tub (4) are in a large Bathroom cupboard, and both have steps. She adds always-needed Insulin (cold), which is up high, with no cold place in reach. Inhaler is now sent to Trolley, and there's "No room within reach for Tub".
- **With tight storage, may putting away a spare leave the home not ready?** She can reach Trolley (Bathroom, 4), Drawer (Kitchen, 2) and Lockbox (Bathroom, 2, childproof). Cabinet (Bathroom, 2, childproof) holds Towel (2). Top shelf (Kitchen, 6) holds spare Bleach (1, dangerous), Razor (1, dangerous) and Tub (4). Razor, Towel and Tub are needed, and each has a step. After Bleach's Done, to Lockbox, the list clears Bleach out again for Towel and has no room for Razor.

## 2027-01-09, a second look at the same code (b07eb64)
Three bugs, each seen both in a scene and in Chromium on the built server. The first two show "Ready" when she can't reach something. The bugs above weren't tried again, and the code hasn't changed since.

**Tried.** Mostly what the last review left: the forms, accounts and a page that's offline. That was typing a routine's things, odd numbers, edits from two tabs, half-typed dates, time zones and clock changes. It was also joining and resetting a password, with late, repeated and lost steps, and Undo and signing off on a bad network. On a phone, it was double taps and scrolling through 200 things. None of that showed anything more. Nor did 23,000 homes with ample storage and up to 13 reachable places, each built from an arrangement that fits, with their steps done in a random order. A home that takes 2.9 s to list didn't slow another while its page was open.

### 1. Dismissing "This page couldn't be brought up to date" brings back an old "Ready"
- **Input.** Her Today says "Ready", with Dryer on Trolley for Hair. She opens "Set the next visit", and her connection drops. A helper records Dryer in Cupboard, which she can't reach. The banner turns to "Can't tell just now", and a notice under the dialog says "This page couldn't be brought up to date. It will keep trying." She presses its Dismiss, and then Cancel.
- **Right answer.** "Can't tell just now" until the page has caught up, as it is if she only presses Cancel. NOTES.md: a page gives no verdict "once it knows that it's out of date".
- **What it did.** "Ready. Everything for Hair is within reach.", with no sign that it's offline, while the server says not ready. It was the same ten minutes later, and after the tab was hidden and shown. It's only corrected when the connection returns.
- **Also** for a helper whose connection drops with "Before you go" open, and who presses Dismiss and "Not yet". They see "Ready" though she has since ticked Bath, whose Towel is out of reach. So does someone who dismisses the notice on "All my homes" and then goes Back.

### 2. Typing a thing's exact name in a routine lists a different thing
- **Input.** Add Bottle brush, on Counter, which she can reach. Then add Bottle, on Top shelf, which she can't. In "Add a routine", name it Feed, type `Bottle` under "What it needs", and press Enter and then Add. Tick Feed.
- **Right answer.** Feed lists Bottle, and the home isn't ready until that's brought down. She typed its whole name, and gets just that if Bottle was added first, or if she saves without pressing Enter.
- **What it did.** Feed lists only Bottle brush. It's "Ready. Everything for Feed is within reach.", and no helper is asked for the bottle. The wrong name is on show, in its chip and in the routine, but nothing points it out.
- **Also** for a new thing, though the form says "type a new one and press Enter". `Brush` lists Bottle brush, and no Brush is made.

### 3. Typing the name of a thing that has a comma adds another thing to the routine
- **Input.** She has a thing called `Wipes, dry`, which "Add a thing" accepts. In a routine, she types that name, and presses Enter and then Add. She ticks the routine.
- **Right answer.** The routine lists that one thing.
- **What it did.** It lists that and a new thing, Wipes, whose place isn't known. Helpers are told "Find Wipes", and the home isn't ready while that's missing. With `Soap, baby`, her real Soap is listed too.

### For the owner to decide
- **Should the "Keep cold" offer switch off when its things change?** She makes Cupboard cold, and switches on "Mark Towel and Tub “Keep cold” too". A helper then records Oats there. The label gains Oats and stays on, and Save marks them too, though she agreed to two things. The list then says "No cold place within reach has room for Oats."
- **Does "meanwhile" cover a "Where is it now?" that's already open?** NOTES.md refuses a move if someone else has recorded a different place meanwhile. A helper opens it for Dryer, which is on Trolley, and she records Dryer in Cupboard. The dialog's "recorded here" moves, but their tap on Counter isn't stopped, as a Done would be, and it's "Ready".
- **Should "no room" say when it's storage that's missing?** She can reach only Counter (2), which holds spare Bleach (2, dangerous). Needed Oats (2) are on Top shelf (20), and no place is childproof. The helper reads "The list found no way to make room without taking away something that's needed." But nothing needed is in the way, and taking the bleach elsewhere would do.
- **Should "Next visit in …" round down?** At 9:00 on Monday, a visit at 8:00 on Wednesday is headed "Next visit in 1 day". The right date is under it, but she could tick for one day and be alone for two.
