# Notes

## Rules that always hold
Who may see and do what:

- Anyone may make an account and set up one home, of which they're the parent. Reach means hers. Nobody is in charge of the whole site.
- Only the parent decides which places she can reach and how much they hold, what her things and routines are, how places and things are marked, and which routines are coming.
- Only the parent invites or removes a helper, or closes the home. Nobody becomes a helper without being invited and accepting. A helper may step down.
- The parent and her helpers see the home, record where things are, and say when the next visit is. Only a helper signs off from a visit.
- Nobody else sees anything of a home, or can tell that it exists. Someone who is invited sees just the parent's name and email address. Only the parent sees her helpers' addresses. A former helper's name stays in the history. A helper who is removed, steps down or sees the home closed loses everything at once, even the replies to their earlier saves.
- Nobody can write in the history under another's name, or alter what it says.

What the app says:

- The home shows as ready only when everything that the ticked routines need, and everything that she always needs, is in a place that she can reach. A thing whose place isn't known is out of reach.
- A page that knows it's out of date gives no verdict until it has caught up, whatever is pressed.
- No step moves a needed thing away to make room, and no warning takes one out of her reach, even from a screen that's out of date.
- No step or warning sends a thing to a place that doesn't suit it or hasn't room for it, even from a screen that's out of date. A cold thing suits only a cold place, a dangerous thing only a childproof one, and an unmarked thing any place that isn't cold.
- The list's steps only bring things to places that she can reach, and it leaves out nothing that she needs: each thing is listed once, with a step, as lost or as having no room. Its steps fit if they're done in order, whichever warnings are done meanwhile.
- Given enough suitable storage, the list never gives an ordinary thing the room that something she always needs would have had, even while that's lost, counting what its warnings take and free. README.md's limits say how far ahead it looks.
- A warning only goes once its thing is no longer recorded in the wrong place. Nobody signs off without being shown each warning, and she's told of each.
- A reload never takes away a helper's unanswered "put it back".

What's saved:

- No place is recorded as holding more than it can.
- A routine lists just the things that she named or picked.
- A routine only lists things that exist, and a thing is only in a place that exists.

## Other rules
### Who gets room
- Given enough suitable storage, the list finds room for everything whenever some arrangement does, and still does after each step that's done in order. With less storage, a step may make room for a lost thing that had none, which then comes before the rest.
- If not everything fits, room goes in this order, including room that a later step makes. Within each group the largest go first, but warnings go in the order shown.
  1. Steps for the things that she always needs, even where a warning would make that room for a larger one.
  2. Those things' warnings.
  3. Those things while they're lost, which *hold* room. One that couldn't fit anyway holds none, and nor does a lost thing that only a routine needs.
  4. Room that doing the warnings would give any of those, which is *reserved*, and the warnings that make it. Until they're done, the thing still has "no room" or no "Put it in".
  5. The other steps, and then the other warnings.
- Held and reserved room isn't tied to a place. A step or a warning only goes elsewhere, even from its spot, if an always-needed thing would otherwise go without. A step only clears a spare to fit beside an always-needed thing's warning if it can go nowhere else.
- A spare's room counts as held if there's storage for that spare, and warnings leave that storage alone. Nothing is cleared until the lost thing is found. Each place is judged by itself, so with nearly full storage two lost things may count on the same storage.
- An unmarked thing gives up a childproof place, even its spot, and an unmarked spare gives up childproof storage, if that finds room for another thing. Unless everything then fits, it doesn't do so for a larger one that she doesn't always need.
- Held and reserved room binds only the list. A move that's recorded by hand may use it, and so may a Done for a step that was shown earlier.

### Steps
- Among the places that suit a thing, the list tries a routine's chosen spot first, then the same room, and then anywhere that she can reach. With no spot, it starts from the room that the thing is in. A spot that doesn't suit is skipped for another ticked routine's that does, or else for the rest of its room.
- What's cleared goes to a place that she can't reach, in the same room if there's space. A spare with no suitable storage isn't cleared.
- No step shifts a needed thing that she can reach, even to another reachable place, and even if that would make room. Only its own warning does.
- A step is recorded whole or not at all. One that needs the room that an earlier step makes, or would take room that it needs, has to wait for it. Steps that aren't waiting may be done in any order.
- "Find" comes above the steps for a lost thing that she always needs, whether or not it holds room, and below them for any other.
- For marked things, "no room" reads "No cold place within reach has room for Milk." or "No childproof place within reach has room for Knife." Things with the same mark share a sentence. While room is held, or the steps have had to change for a warning, it adds "Room is being kept for", and names each thing.

### Warnings
- Each marked thing that's recorded where it doesn't suit gets a warning on Today, needed or not, even before she has any routines. A lost thing gets none, and nor does an unmarked thing in a cold place. Warnings go above the list, dangerous things first and then by name, each with a button to record a new place. The verdict's banner adds how many there are.
- A warning adds "Put it in Cupboard (Kitchen)." and a Done, for her and her helpers, unless a step moves that thing or there's no place for it. Nothing is cleared for a warning.
- It prefers the room that the thing is in, then the place that holds the most when it's empty, and then goes by the place's name and its room's. A needed thing that she can reach gets no place unless one that she can reach has room. One that she can't, and that has no step, may be sent to storage.
- Warnings can be done in any order. None counts on space that another takes or would free, or that isn't free before and after each step. They choose in the order that they're shown, unless that would cost an always-needed thing its place.
- An open page *keeps* a place that it has shown while that suits, has room and breaks no rule about reach, steps or always-needed things. The other warnings choose from what's left. A visit to another screen doesn't end that, but a reload does, and two pages may name different places.

### Done, Undo and moves
- If a step or a warning's place has changed since it was shown, the first press of its Done is stopped, though a change that their own save made may pass. A Done that would now break a rule is refused, with the reason.
- Undo is offered for 10 seconds after either kind of Done. If the server doesn't answer it, it's offered again until it's dismissed.
- Anyone in the home may record where a thing is, even if a needed thing has gone out of reach. Marks never refuse that, an Undo or a new thing's place, but each choice of places labels those that don't suit.
- A move into a full place is refused. They move something out first, or choose "Somewhere else", which always has room and is never within reach.
- A move is refused if someone else has recorded a different place for that thing, and the mover's page hasn't shown that yet.
- If the list stops clearing a thing that a helper was shown, their page asks them to put it back, also if it was closed when the list changed. "Before you go" repeats that. If that place doesn't suit the thing, they're asked to record where it is instead.
- That alert is stored in their browser, for their account alone, and outlasts a closed tab or a sign-out. It ends when they answer it or sign off there, or the thing is recorded somewhere else. It's hidden while a step moves that thing. While the thing's warning names a place, it reads "no longer to be moved to make room". If someone else moves it away and back while their list isn't open, it stays.

### The verdict and signing off
- Her ticks stay until she changes them, whoever comes or goes. A home with no routine ticked isn't ready. It says that nothing is ticked, so that a helper asks her.
- A page gives no verdict while a tick or an Undo is being saved. Once it knows that it's out of date, "Before you go" says so too.
- A helper may sign off when the home isn't ready or has warnings, and the button then reads "Leave anyway". "Before you go" repeats the warnings, with no "Put it in" and no Done. The last sign-off and the history name what was missing and what wasn't put away.
- If the verdict or a warning has changed since the helper read it, even just where its thing is, they have to look again. A different "Put it in" isn't such a change. Their note is still there if they go back.
- A sign-off forgets which clearings they were shown, until the list changes or they open it again.
- The next visit has to be within the coming year. Once it has passed it's shown as due.

### Places, things and routines
- Names are unique, whatever their case: a thing's and a routine's in the home, and a place's in its room.
- A place is ordinary, cold or childproof, whether or not she can reach it. A thing is unmarked, "Keep cold" or "Keep from the child". Whatever was saved before there were marks is ordinary or unmarked. A mark is never refused because of where things are.
- Making a place cold offers to mark its unmarked things "Keep cold" in the same save. The offer starts switched off, and covers just the things that it named and that are still there and unmarked.
- A place can't be removed while it holds things, or made smaller than they are. A thing can't be removed while a routine lists it, or made too large for where it is.
- In a routine, Enter takes what she typed, unless she has moved to a suggestion with the arrows. So does leaving the field or saving. A thing's whole name, in any case of letters, lists just that thing. Other text is split at commas, semicolons, tabs and line breaks, except inside double quotes. A suggestion that she picks replaces all that she typed if its name has all of that, and otherwise just the last piece.
- A new name in a routine makes a new thing, whose place isn't known. It's small, unless it's one of the suggested routines' things, in any case of letters.
- On a phone, Things fits a thing with a short name into two lines, with its mark. An infinity sign stands for "Always needed", since a star on Places means "needed before the next visit". Nothing is cut short, so a long place or a note for helpers takes more.

### Accounts
- Joining refuses any address that an invitation would, beside its field and before a code is mailed. An account that already has such an address can still sign in and reset its password.
- An invitation waits for whoever signs in with that address, in any case of letters, until it's answered or withdrawn.
- When someone loses a home, a repeat of any of their earlier saves, in any home, isn't done again and doesn't get its old reply.
- Closing a home erases it and removes its helpers. The accounts stay.
