# Notes

## Open questions
The brief leaves these open. Each is decided for now, in the way that's least likely to leave her without something.

- **What does "how much a place holds" count?** Spaces. A small thing takes 1, a medium thing 2 and a large thing 4.
- **May a helper record more in a place than it holds?** No. They move something out first, or record the thing as "Somewhere else", which is never refused for lack of room and never counts as within reach.
- **Do her ticks clear when a helper comes or goes?** No. They stay until she changes them, since only she decides what's coming.
- **Is a home ready if no routine is ticked?** No. It says that nothing is ticked, so that a helper asks her.
- **May the list move a needed thing from one reachable place to another?** No. Once it's within reach, the list leaves it alone.

## Rules that always hold
Who may see and do what:

- Anyone may make an account and set up one home, of which they're the parent. Nobody is in charge of the whole site.
- Only the parent decides which places she can reach and how much they hold, what her things and routines are, and which routines are coming.
- Only the parent invites or removes a helper, or closes the home. Nobody becomes a helper without being invited and accepting. A helper may step down.
- The parent and her helpers see the home, record where things are, and say when the next visit is.
- Nobody else sees anything of a home, or can tell that it exists. Someone who is invited sees just the parent's name and email address. Only the parent sees her helpers' addresses. A helper who is removed loses everything at once.
- Nobody can write in the history under another's name, or alter what it says.

What the app says:

- The home shows as ready only when everything that the ticked routines need is in a place that she can reach. A thing whose place isn't known is out of reach.
- The list never moves a needed thing away to make room, even from a screen that's out of date.
- The list only brings things to places that she can reach, and leaves out nothing that she needs: each thing has a step, or is shown as lost or as having no room.
- No place is recorded as holding more than it can.
- A routine only lists things that exist, and a thing is only in a place that exists.
