# Reviews

## 2027-01-09, after "Say where to put it away" (d71989c)
Four bugs, each seen on the page in a scene. None lost data, leaked anything, or showed "Ready" against what's recorded.

**Tried.** Over 600,000 small generated homes, against a search of every arrangement, and planned again after each Done that was offered. On the built server: strangers, a removed helper, forged and repeated Dones, eight Dones at once, odd names and a restart. On the page: double presses, long names and a phone's width. The slowest full home that a search found takes 3.4 s to list. Joining and resetting a password were only read, apart from making accounts.

Numbers below are spaces. Add places and things in the order given. A thing is unmarked and a place ordinary unless it says otherwise.

### 1. A step puts an ordinary thing in the only safe place for her pills
- **Input.** In the Bedroom she can reach Lockbox (2, childproof) and Basket (4), and can't reach Wardrobe (20, childproof). Always-needed Pills (1, dangerous) are in Basket, and their warning says "Put it in Lockbox (Bedroom)." She ticks a routine, with no spot, that lists Nappies (2), which are in Wardrobe.
- **Right answer.** Nappies go to Basket, which has 3 free, and Pills keep their line. NOTES.md: "Given enough suitable storage, the list never gives an ordinary thing the room that something she always needs would have had". Its open question is about space that a step *needs*, and this one doesn't.
- **What it did.** "Take Nappies from Wardrobe (Bedroom) to Lockbox (Bedroom).", and Pills lose their line. After Done it's "Ready", with Pills still in the child's reach. "Record a new place" then offers only Wardrobe, which she can't reach.
- **Also** when only one can fit. In the ticket's home, always-needed Insulin (1, cold) in Drawer is sent to Fridge door, until she ticks a routine with Milk (4, cold) from Fridge top. Milk then gets Fridge door, and Insulin gets no line.

### 2. A step takes the room that a warning is about to make for something she always needs
- **Input.** In the Kitchen she can reach Counter (4) and Fridge door (2, cold), and can't reach Cupboard (40, childproof) or Fridge top (40, cold). Always-needed Nebuliser (4) and Oats (2) are in Cupboard, and Milk (2, cold) is on Counter. Breakfast lists Milk and Oats, and is ticked.
- **Right answer.** Nebuliser gets Counter once Milk is put away, whichever Done is pressed first, by the same rule as in 1.
- **What it did.** It offers both "Put it in Fridge door (Kitchen)." and "Take Oats from Cupboard (Kitchen) to Counter (Kitchen).", with neither waiting. If Milk is done first, Nebuliser gets a step. If Oats is, both Dones end in "No room within reach for Nebuliser", and she's left without it.

### 3. Warnings can't always be done in any order
- **Input.** In the ticket's home, spare Razor (2, dangerous) is in Basket and spare Juice (2, cold) is in Lockbox. They're sent to Cabinet and Fridge top. A helper puts both there, and presses Done for Juice and then for Razor. Nobody else does anything.
- **Right answer.** Both are recorded, as they are if Razor is pressed first. The ticket and NOTES.md say that warnings "can be done in any order".
- **What it did.** Juice's Done changes Razor's line to Lockbox. Razor's Done gets "That wasn't saved, because this has changed since you opened it. Please check it and try again." A second press records Razor in Lockbox, though it's in Cabinet.
- **Also,** a Done can go altogether. Take Drawer (10) and Fridge (4, cold) within reach, and Cupboard (20, childproof) out of it. Spare Bleach (2, dangerous) is in Fridge, and spare Ham (4, cold) and Juice (2, cold) are in Drawer. Juice is sent to Fridge. After Bleach's Done, Ham is, and Juice has no line.

### 4. With ample storage, a warning's Done costs a needed thing its step, and nothing gains
- **Input.** She can reach Fridge door (Kitchen, 2, cold), Counter (Kitchen, 3, childproof) and Trolley (Bathroom, 4). She can't reach Cabinet (Bathroom, 40, childproof) or Fridge top (Kitchen, 40, cold). She always needs Inhaler (1), in Cabinet, and Insulin (1, cold), in Fridge top. A ticked routine lists Tub (4), in Cabinet, Knife (1, dangerous), in Fridge door, and Milk (2, cold), in Fridge top. Tub, Inhaler and Insulin have steps, and only Milk has no room. A helper presses Done on Knife's "Put it in Counter (Kitchen)."
- **Right answer.** The three steps stay, since they all still fit. README.md, under what's tested, says that doing a warning "costs no lost or needed thing its room, unless one that matters more gains it".
- **What it did.** Inhaler is now sent to Trolley, and it says "No room within reach for Tub". Milk still has none.

### For the owner to decide
NOTES.md allows each of these, but each could hurt her.
- **Should a withdrawn "Put it in" bring a "put it back", as a withdrawn clearing does?** In the ticket's home, with Fridge door full, spare Milk (2, cold) in Drawer is sent to Fridge top. The helper puts it there, and she ticks a routine that lists it before they press Done. The line and its Done vanish with no alert, and the banner says "Ready". "Before you go" does list Milk as in Drawer. But after "Leave anyway" she reads "Everything needed then was within reach.", with Milk out of her reach.
- **Should an always-needed thing that fits nowhere cost another thing its room?** She can reach Trolley (Bathroom, 4) and Basket (Bedroom, 2). Always-needed Inhaler (1) and needed Tub (4) are in a large Bathroom cupboard, and both have steps. She adds always-needed Insulin (cold), which is up high, with no cold place in reach. Inhaler is now sent to Trolley, and there's "No room within reach for Tub".
- **With tight storage, may putting away a spare leave the home not ready?** She can reach Trolley (Bathroom, 4), Drawer (Kitchen, 2) and Lockbox (Bathroom, 2, childproof). Cabinet (Bathroom, 2, childproof) holds Towel (2). Top shelf (Kitchen, 6) holds spare Bleach (1, dangerous), Razor (1, dangerous) and Tub (4). Razor, Towel and Tub are needed, and each has a step. After Bleach's Done, to Lockbox, the list clears Bleach out again for Towel and has no room for Razor.
