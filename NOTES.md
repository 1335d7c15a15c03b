# Notes

## Open questions
- "Both should get a place if they can", but "Nothing is cleared for a warning". If a step only fits beside her pills by clearing a spare, it goes to another place if it can, and otherwise clears the spare. Should it wait for the pills' Done instead, with "no room" until then?
- If a step for one always-needed thing takes room that a warning would make for a larger one, the step is still offered, and whichever Done comes first decides. Should the smaller thing wait?

## Rules that always hold
Who may see and do what:

- Anyone may make an account and set up one home, of which they're the parent. Nobody is in charge of the whole site.
- Only the parent decides which places she can reach and how much they hold, what her things and routines are, how places and things are marked, and which routines are coming.
- Only the parent invites or removes a helper, or closes the home. Nobody becomes a helper without being invited and accepting. A helper may step down.
- The parent and her helpers see the home, record where things are, and say when the next visit is.
- Only a helper signs off from a visit.
- Nobody else sees anything of a home, or can tell that it exists. Someone who is invited sees just the parent's name and email address. Only the parent sees her helpers' addresses. A former helper's name stays in the history. A helper who is removed, steps down or sees the home closed loses everything at once, even the replies to their earlier saves.
- Nobody can write in the history under another's name, or alter what it says.

What the app says:

- The home shows as ready only when everything that the ticked routines need, and everything that she always needs, is in a place that she can reach. A thing whose place isn't known is out of reach.
- A page that knows it's out of date gives no verdict until it has caught up, whatever is pressed.
- The list never moves a needed thing away to make room, even from a screen that's out of date.
- The list never puts a thing where it doesn't suit, even from a screen that's out of date. A cold thing suits only a cold place, a dangerous thing only a childproof one, and an unmarked thing any place that isn't cold.
- A warning never sends a thing to a place that doesn't suit it or hasn't room for it, or takes a needed thing out of her reach, even from a screen that's out of date.
- A warning only goes once its thing is no longer recorded in the wrong place.
- Nobody signs off without being shown each marked thing that's recorded where it doesn't suit, and she's told of each.
- A reload never takes away a helper's unanswered "put it back".
- Given enough suitable storage, the list never gives an ordinary thing the room that something she always needs would have had, even while that's lost, counting what its warnings take and free.
- The list's steps only bring things to places that she can reach, and it leaves out nothing that she needs: each thing is listed once, with a step, as lost or as having no room. Its steps fit if they're done in order, whichever warnings are done meanwhile.
- No place is recorded as holding more than it can.
- A routine lists just the things that she named or picked.
- A routine only lists things that exist, and a thing is only in a place that exists.

## Other rules
- A home has one parent, and reach means hers.
- How much a place holds is counted in spaces. A small thing takes 1, a medium thing 2 and a large thing 4.
- A place is ordinary, cold or childproof, whether or not she can reach it. A thing is unmarked, "Keep cold" or "Keep from the child". Whatever was saved before there were marks is ordinary or unmarked. A mark is never refused because of where things are.
- Making a place cold offers to mark its unmarked things "Keep cold" in the same save. The offer starts switched off, and covers just the things that it named and that are still there and unmarked.
- A helper can't record more in a place than it holds. They move something out first, or choose "Somewhere else", which is never refused for lack of room and never counts as within reach.
- Her ticks stay until she changes them, whoever comes or goes.
- A home with no routine ticked isn't ready. It says that nothing is ticked, so that a helper asks her.
- Joining refuses any address that an invitation would, beside its field and before a code is mailed. An account that already has such an address can still sign in and reset its password.
- Invitations aren't emailed. One waits for whoever signs in with that address, in any case of letters, until it's answered or withdrawn.
- The list brings a thing, clears a spare and holds room only where that thing suits. A spare with no suitable storage isn't cleared.
- Among the places that suit a thing, the list tries a routine's chosen spot first, then the same room, and then anywhere that she can reach. With no spot, it starts from the room that the thing is in. A spot that doesn't suit is skipped for another ticked routine's that does, or else for the rest of its room.
- Given enough suitable storage, the list finds room for everything whenever some arrangement does. So an unmarked thing gives up a childproof place, even its spot, and an unmarked spare gives up childproof storage, if that lets everything fit. If something has no room either way, they still give it up when that finds room for another thing, though not for a larger one that she doesn't always need.
- A step goes elsewhere, even from its spot, if that's the only way for an always-needed thing's warning to have a place.
- No step shifts a needed thing that she can reach, even to another reachable place, and even if that would make room. Only its own warning does.
- What's cleared goes to a place that she can't reach, in the same room if there's space.
- A lost thing that she always needs holds room, as if it had to be brought too. It isn't tied to a place, so a step only goes somewhere else if the lost thing would otherwise have no room. One that couldn't fit anyway holds none, and nor does a lost thing that only a routine needs.
- If not everything fits, steps for always-needed things get room first, then those things' warnings, then lost always-needed things, and then the rest. That includes room that a later step makes. Within each group the largest go first, but warnings go in the order shown.
- A spare's room counts for a lost thing if there's storage for that spare, but nothing is cleared until the thing is found. Each place is judged by itself, so with nearly full storage two lost things may count on the same storage.
- "Find" comes above the steps for a lost thing that she always needs, whether or not it holds room, and below them for any other. While room is held, or the steps have had to change for a warning, a "no room" message names each thing that it's being kept for.
- For marked things, "no room" reads "No cold place within reach has room for Milk." or "No childproof place within reach has room for Knife." Things with the same mark share a sentence.
- Held or kept room binds only the list. A move that's recorded by hand may use it, and so may a Done for a step that was shown before the room was held.
- If the list has room for everything, it still has after each step that's done in order. Where storage is tight, the steps that are left may change, and a step may make room for a lost thing that had none, which then comes before the rest.
- If storage is tight too, the list may say "no room" where a cleverer shuffle exists. The home then stays not ready.
- A step is recorded whole or not at all. One that needs the room that an earlier step makes, or would take room that it needs, has to wait for it. Steps that aren't waiting may be done in any order.
- Done is refused, with the reason, if its step would now put anything where it doesn't suit. Marks never refuse Undo, a move that's recorded by hand or a new thing's place, but each choice of places labels those that don't suit.
- If the list stops clearing a thing that a helper was shown, their page asks them to put it back, also if it was closed when the list changed. "Before you go" repeats that. The verdict still goes by what's recorded. Nobody is asked to put a thing back where it doesn't suit: they're asked to record where it is. A warning's place that changes or goes brings no such alert.
- That alert is kept in their browser, for their account alone, and outlasts a closed tab or a sign-out. It ends when they answer it or sign off there, or the thing is recorded somewhere else. It's hidden while a step moves that thing, but not while its warning names a place. It then reads "no longer to be moved to make room". If someone else moves it away and back while their list isn't open, it stays.
- A sign-off also forgets which clearings they were shown, until the list changes or they open it again.
- Undo is offered for 10 seconds after Done. If the server doesn't answer it, it's offered again until it's dismissed.
- A page gives no verdict while a tick or an Undo is being saved. If its connection dies silently, it takes about 40 seconds to know that it's out of date. "Before you go" then says so too.
- Anyone in the home may record that a needed thing has gone out of reach, and the home then isn't ready.
- Each marked thing that's recorded where it doesn't suit gets a warning on Today, needed or not, even before she has any routines. Warnings go above the list, dangerous things first and then by name, each with a button to record a new place. A warning makes no step. A lost thing gets none, and nor does an unmarked thing in a cold place.
- A warning adds "Put it in Cupboard (Kitchen)." and a Done, for her and her helpers, unless a step moves that thing or there's no place for it. The place suits the thing and has free space for it, and nothing is cleared.
- An open page keeps a place that it has shown while that suits, has room and breaks no rule about reach, steps or always-needed things. The other warnings choose from what's left. A visit to another screen doesn't end that, but a reload does, and two pages may name different places. If the place does change, the first press of Done is stopped.
- Otherwise it prefers the room that the thing is in, then the place that holds the most when it's empty, and then goes by the place's name and its room's. A needed thing that she can reach is only sent to a place that she can reach, and gets none if those have no room. One that she can't, and that has no step, may be sent to storage.
- Warnings choose in the order that they're shown, and can be done in any order. None counts on space that another takes or would free, or that isn't free before and after each step. Always-needed things choose first if they would otherwise lose a place.
- A warning only takes held room, or the storage for spares that are in it, if the lost thing still has room somewhere. An always-needed thing that has no other place may take it anyway.
- If doing the warnings would give an always-needed thing a step, a place or held room, no ordinary step or warning takes that room. Until they're done, that thing still has "no room" or no "Put it in". A warning that makes such room gets its place before any ordinary step or other ordinary warning, but not at the cost of held room.
- A warning's Done has a step's refusals, Undo and history. It may shift a needed thing that she can reach, but only out of a place that doesn't suit it and into one that she can reach.
- The verdict goes by reach alone, but its banner adds how many things need putting away.
- "Before you go" repeats the warnings, with no "Put it in" and no Done, and its button then reads "Leave anyway". If any has changed since the helper read them, even just where its thing is, they have to look again. A different "Put it in" isn't such a change. The last sign-off and the history name what wasn't put away.
- A move is refused if someone else has recorded a different place for that thing meanwhile.
- A helper may sign off when the home isn't ready, after a warning, and she's told what was missing. If the verdict has changed since they read it, they have to look again. Their note is kept if they go back.
- The next visit has to be within the coming year. Once it has passed it's shown as due, and nothing else changes.
- In a routine, Enter takes what she typed, unless she has moved to a suggestion with the arrows. So does leaving the field or saving. A thing's whole name, in any case of letters, lists just that thing. Other text is split at commas, semicolons, tabs and line breaks, except inside double quotes. A suggestion that she picks replaces all that she typed if its name has all of that, and otherwise just the last piece.
- A new name in a routine makes a new thing, whose place isn't known. It's small, unless it's one of the suggested routines' things, in any case of letters.
- A place can't be removed while it holds things, or made smaller than they are. A thing can't be removed while a routine lists it, or made too large for where it is.
- On a phone, Things fits a thing with a short name into two lines, with its mark. An infinity sign stands for "Always needed", since a star on Places means "needed before the next visit". Nothing is cut short, so a long place or a note for helpers takes more.
- Names are unique, whatever their case: a thing's and a routine's in the home, and a place's in its room.
- A home has up to 50 places of 1 to 200 spaces, 200 things, 30 routines of 1 to 40 things, and 20 helpers and invitations. A name has up to 60 characters, and a note 300.
- The history keeps a home's latest 300 moves, ticks, changes of reach and sign-offs. The last sign-off is no longer shown once it has gone from there.
- When someone loses a home, a repeat of any of their earlier saves, in any home, isn't done again and doesn't get its old reply.
- Closing a home erases it and removes its helpers. The accounts stay.
