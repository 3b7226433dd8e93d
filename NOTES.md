# Notes

## Open questions
None.

## Rules that must always hold
1. No process is given a bias below the one it started with, or outside -1000 to 1000. Only a raise that the tool made is ever taken back, in the process that got it or in one that inherited or shared it.
2. Stopping or killing the tool never makes it forget where a bias started.
3. A process is only raised if I asked for it to go before something, and never above the cap of the name that it counts as. One that the kernel would never kill is never raised, and `others` never takes one that's protected or that another name matches. The only exception is the write that first shows a shared bias. That's taken back in the same round, so no round leaves a process raised through a shared bias.
4. If my order can be secured within my caps, with the refused biases left as they are and those that two names share at their starts, it is, with room for growth and with biases no larger than that takes. Room never costs a process its lead, however narrow.
5. I'm told that a preference is met only if the kernel's own scores say so, and a reason never asks for a higher cap than its pair needs.
6. Circular preferences are refused, I'm shown the cycle, and nothing is changed.

## Other rules
These add to SPEC.md and README.md, and use README.md's words.

### Names
- A definition, a growth, a cap or a floor for a name that no preference mentions is refused, as a likely typo. So is a floor for any name but `others`, a second floor, and one that isn't a size. So is a second cap, even an equal one, and one that isn't in plain digits.
- A name with no `=` line comes last among the `name` patterns, so `rest = name *` takes its processes, and leaves nobody for `others`.
- The 15 bytes that the kernel keeps of a name always match. If the command line is a single text and those 15 have no space, the whole name ends at the next space.
- Kernel threads and zombies match nothing. A running oomorder can still match a `name` or a `unit` pattern.
- For `others`, a process's user is its effective one, so a setuid program that I start isn't mine. Half the floor is enough however it got above its start, even by inheriting a raise.

### Plans
- Of two pairs in a chain that can't both be secured, the more precious one is. When the range runs short, the most precious processes keep their room longest.
- If a process is ahead of another by less than the 0.3%, and is stuck or can't be raised enough to secure that, the other gets no room, and loses any that it has. No other pair that's out of reach costs any room. The lead is judged with the other's room left out, and with the first's room for its other pairs counted. In a long chain, denying the other its room can take that room away too, and then there's neither lead nor room.
- A raised bias comes down when it's more than 4 above what's needed or over its cap at all, and goes back to its start when no raise is needed. When the range runs short, those 4 can come out of its own room to grow. Along a chain, they add up.
- Nothing is raised to pass a process that the kernel would never kill, so a small one at -999 ties with it at a score of 0, and is unmet.
- A plan goes by who counted as `others` before its writes. So if one under the floor drops out by going back to its start, a process that was raised to lead it comes down in the next round.

### Rounds
- A bias is only stuck for the rest of its round, and the next round tries it again. It takes one refusal, or two writes that move another process and show no new sharer.
- A write that shows sharing is taken back to the start, and so may be the same write to its process's forks. Those that may be raised then are, in the same round.
- Known sharers stop counting as such when one ends, or when their stacks or biases differ, as after one runs a new program. While one is out of sight, the rest stay at their starts.
- A running process that can't be measured keeps its bias and its start, and `restore` fails until it's back in sight or its pid is free.

### Starts and the state folder
- A bias that someone else sets is the new start, whether it's higher or lower. It counts as ours if it's the value that the process already has, or, after a round that was cut short, the value from either side of that round's write, or of its write to a process that might share the bias.
- Whether a process inherited a raise is settled by the first round that sees it. So if I give a child its parent's bias by hand after that, it's the child's start. If I've set the parent by hand since the child began, the child still takes the start that the parent had.
- One state folder serves one rules file at a time, and applying another puts back the processes that it doesn't name. `apply`, `watch` and `restore` wait 2 s for another run on the same folder, and then fail. `check` doesn't wait.
- A damaged ledger is refused. A save that fails after the last write doesn't fail the round, unless it's to note a shared bias.

### Reports
- Only a round's net changes are printed, though it may raise a process and then bring it back. A process that only changes by sharing gets no `set` line.
- `check` lists a process that no rule names, and that isn't one of the `others`, only while it's raised.
- With `a before b before c` and no b running, `a before c` gets a verdict of its own, as implied.
- The room that's reported is never less than 0, and the later process keeps its own mapped files. Shared memory and swap count towards room, and SIZE is the whole size.
- An unmet preference's reason is about its closest pair, by today's scores. It blames the cap, or the top of 1000, exactly when that's too low to secure the pair, with refused biases left as they are. That's unless the kernel would never kill one of the two, a write to either was refused, or the first shares its bias with another name. A start that's high enough makes up for a low cap. Of several sharers, the reason names the lowest pid.
- When nobody counts as one of the `others`, the reason for `idle` is "no process matches others", even if its patterns match a process. If the first name in the preference isn't running either, that's the reason given.
- There's one note for each pair of overlapping names, for its lowest pid, in order of the first name and then the later. The note about a protected process goes by the whole floor, and never by half. No note affects the exit code.

### Watching
- `watch` prints each change of bias or of verdict, and retries refused writes quietly. It prints a note when its pair of names appears or comes back, or when there's a protected process after a round with none, but not when another becomes the largest.
- It carries on after any failed round but the first, and then reports afresh. If its state folder is removed, it makes and locks a new one as soon as it can, and says so.
- A closed pipe ends it. If its output fails in any other way, it says "output was lost" once, until a write works again. Each round then tries to print a line break before its report, so the log may get a blank line. Lost `set` lines stay lost.
