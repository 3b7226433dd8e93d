# Notes

## Open questions
None.

## Rules that must always hold
1. No process is given a bias below the one it started with, or outside -1000 to 1000. Only a raise that the tool made is ever taken back, in the process that got it or in one that inherited or shared it.
2. I'm told that a preference is met only if the kernel's own scores say so.
3. Circular preferences are refused, I'm shown the cycle, and nothing is changed.
4. If my order can be secured within my caps, with the refused biases left as they are and those that two names share at their starts, it is, with room for growth and with biases no larger than that takes.
5. A process that I didn't ask to go before anything, or that the kernel would never kill, is never raised, but for the moment in rule 13.
6. Stopping or killing the tool never makes it forget where a bias started.
7. `others` never takes a process that's protected or that another name matches, and so never raises one. A process is protected if its start is below 0, or if the kernel would never kill it.
8. A rules file that doesn't use `others` gets the same biases and report as it would if that name had no meaning of its own.
9. No process is ever raised above the cap of the name that it counts as, but for the moment in rule 13.
10. A name with no cap gets the same biases and report as one with a cap of 1000.
11. Room never costs a process its lead, however narrow.
12. A reason never asks for a higher cap than its pair needs.
13. No round leaves a process raised through a shared bias. A write that first shows the sharing raises it for a moment, and is taken back in the same round.

## Other rules
- Preferences chain. With `a before b before c` and no b running, a still goes before c, and that's reported as implied.
- A tie in the scores isn't an order, so it's unmet.
- The top of a process's range is its name's cap, or 1000 if it has none. A pair that even that bias can't put in order, by 0.3% of the memory, raises nobody, and holds back nobody's room unless the first is narrowly ahead. Of two pairs in a chain that can't both be secured, the more precious one is.
- An unmet preference's reason is about its closest pair, by today's scores. It blames the top exactly when that's too low to secure the pair, with refused biases left as they are, unless either process is exempt or was refused, or the first shares its bias with another name. A start that's high enough makes up for a low cap.
- A new or lower cap takes effect in the next round, even on a process that's over it by just 1. If that write is refused, the bias is stuck like any other.
- Room is planned and reported as if the process that goes first had lost its mapped file pages, and the later one had kept its own. Shared memory and swap count. The report never gives less than 0. Verdicts and SIZE go by the whole size.
- It's pairs of processes that are secured, so a preference with one hopeless pair can still raise a process, or cost another preference, for its other pairs.
- A bias of -1000 is left alone, and the preference is explained. Nor is anything raised to pass an exempt process, so a small one at -999 ties with it at a score of 0, and is unmet.
- A bias that someone else sets is the new start, whether it's higher or lower. It counts as ours if it's the value that the process already has, or, after a round that was cut short, the value from either side of that round's write, or of its write to a process that might share the bias.
- When the range runs short, room is given up before any preference is, and the most precious processes keep theirs longest. The report then says "only".
- A refused bias is stuck for the rest of its round, which plans the other writes again around it, and the next round tries it again. A process that begins in the meantime may wait for that round too.
- If a process is ahead of another by less than the 0.3%, and is stuck or can't be raised enough to secure that, the other gets no room, and loses any that it has. It's still raised to secure a more precious pair. The lead is judged with the other's room left out, and with the first's room for its other pairs counted. In a long chain, holding the other back can take that room away too, and then there's neither lead nor room.
- A process that goes before a refused one may be raised for it and then brought back. Only a round's net change is printed.
- A write that shows sharing is taken back to the start, and so may be the same write to its process's forks. Those that may be raised then are, in the same round. A process that only changes by sharing gets no `set` line.
- Known sharers stop counting as such when one ends, or when their stacks or biases differ, as after one runs a new program. While one is out of sight, the rest stay at their starts. If several could be named in the reason, it's the lowest pid.
- If a process's writes twice move another in one round, and show no new sharer, it's stuck for the rest of that round.
- A raised bias comes down when it's more than 4 above what's needed, and goes back to its start when no raise is needed. When the range runs short, those 4 can come out of its own room to grow. Along a chain, they add up.
- Whether a process inherited a raise is settled by the first round that sees it. So if I give a child its parent's bias by hand after that, it's the child's start. If I've set the parent by hand since the child began, the child still takes the start that the parent had.
- `check` lists a process that no rule names, and that isn't one of the `others`, only while it's raised.
- One state folder serves one rules file at a time. Applying another puts back the processes that it doesn't name.
- `apply`, `watch` and `restore` wait 2 s for another run on the same state folder, and then fail. `check` doesn't wait.
- A damaged ledger is refused, and no bias is written unless the ledger could be saved. A save that fails after the last write doesn't fail the round, unless it's to note a shared bias.
- A definition, a growth, a cap or a floor for a name that no preference mentions is refused, as a likely typo. So is a floor for any name but `others`, a second floor, and one that isn't a size. So is a second cap, even an equal one, and one that isn't 0 to 1000 in plain digits.
- A running process that can't be measured, as when /proc hides it, is left out of that round's plan and verdicts. It keeps its bias and its start, and `restore` fails until it's back in sight or its pid is free.
- The kernel keeps 15 bytes of a name, and those always match. The rest is taken from the command line, and if that's a single text and the 15 have no space, it ends at the next space.
- A name with no `=` line comes last among the `name` patterns, so `rest = name *` takes its processes. With such a line, nobody is left for `others`.
- There's one note for each pair of overlapping names, for its lowest pid, in order of the first name and then the later. `check` and `apply` always print them, and `watch` does when a pair appears or comes back, or after a failed round. They don't affect the exit code.
- A process that's above its start counts as one of the `others` down to half the floor, however it got there. So an indexer's 30 MiB helper stays disposable if it began after the indexer was raised, and not if it began before.
- For `others`, a process's user is its effective one, so a setuid program that I start isn't mine.
- When nobody counts as one of the `others`, the reason for `idle` is "no process matches others", even if its patterns match a process. If the first name in the preference isn't running either, that's the reason given.
- The note about a protected process goes by the whole floor, and never by half. `check` and `apply` always print it, and `watch` does when there comes to be such a process after a round with none, or after a failed round, but not when another becomes the largest. It doesn't affect the exit code.
- A plan goes by who counted as `others` before its writes. So if one under the floor drops out by going back to its start, a process that was raised to lead it comes down in the next round.
- Kernel threads and zombies match nothing. A running oomorder can still match a `name` or a `unit` pattern.
- `watch` reads the rules once. It prints changes of bias and of verdict, retries refused writes quietly, and carries on after any failed round but the first. If its state folder is removed, it makes and locks a new one as soon as it can, and says so.
- `watch` waits for its output, and a closed pipe ends it. If a write fails in any other way, it carries on, and says "output was lost" on standard error, once until a write works again. Each round then tries to print a line break and every verdict and note, so the log may get a blank line. Lost `set` lines stay lost.
