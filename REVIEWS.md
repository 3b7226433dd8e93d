# Reviews

## 2027-01-09, at 2c2a2bc
I ran the built program as root on my own processes, on a real kernel with 23.5 GiB and no swap, so a point of bias is about 24 MiB. Sizes below are what a process allocated. All start at 0 unless a bias is given.

**Tried, and found right:** caps at the edge of room and of reach, lowered between runs; odd numbers, CRLF and quotes in the rules; process names with control characters, bad UTF-8 or text like /proc's own; rules and a state folder reached through links, and rules from a pipe; a ledger cut at every byte; 40 runs at once; 200 runs sent a kill at a random moment; a watch through 2,000 changes, with no leak; a chain of 3,000 names; and 2,000 processes, which take under 3 s to raise or restore. Processes that fork, exec and end all the time found bug 2, and nothing else.

**Not tried:** negative biases, other users, a /proc that hides processes, swap, `unit` patterns, a reboot, and running out of memory.

### Bugs, worst first
**1. A controller that shares its address space with one of the `others` is driven up to 1000, and can be left raised.** Few programs do this, but the result is the opposite of what was asked for.
- Input: `zq-ctl` holds 200 MiB, and starts a helper by `clone(CLONE_VM | SIGCHLD)`, which names itself `zq-helper`. Linux keeps the two biases equal. Run `watch` with:

      others before zq-ctl
      others = name zq-*
      zq-ctl at most 0

- Right answer: UNMET, with the controller still at 0. It goes before nothing (NOTES.md, rule 5), and its cap is 0 (rule 9).
- It did: each round set the helper 6 higher, and the controller went with it: 6, 12, 18 and so on to 1000. They later came down and climbed again. The report said UNMET, but never that the controller had been raised. I stopped at 186 and ended the helper. `restore` then printed nothing, exited with 0, and left the controller at 186.

**2. `restore` fails if a raised process ends while it runs, and says that the process is still running.**
- Input: `zq-job before zq-ctl`, where `zq-ctl` holds 500 MiB and `zq-job` is a copy of `sleep`. Eight shell loops run `zq-job 0.5` over and over. Run `apply`, and then `restore`. To see it every time, put a `choom` on the PATH that runs the real one, kills the process that it was given, and waits 0.1 s.
- Right answer: exit code 0, and no FAILED line. Every living process is back at its start, and NOTES.md has this failure only for a *running* process that can't be measured.
- It did: in 50 of 300 tries, it exited with 1 and printed "FAILED to restore process 29080: it's running, but can't be measured". The process was gone each time. In that try, it had just printed "set zq-job[29080] from 30 to 0".

**3. The reason blames a cap that's high enough, or asks for more than is needed.**
- Input: `zq-ctl` holds 2000 MiB and `zq-media` 1000 MiB. Run `apply` with the rules below, which gives media 66. Then start `zq-index` with 500 MiB, and run `check`.

      zq-index before zq-media before zq-ctl
      zq-index at most 80

- Right answer: UNMET only because the plan hasn't been applied yet. The ticket gives the cap as the reason for a pair that it puts out of reach, and says that `check` plans with the caps.
- It did: "zq-index[2117] would need a bias of 90, and the most is 80", under a table that plans 80 and 56. The next `apply` met both preferences. With a cap of 60, `apply` itself says "would need a bias of 90", though a cap of 69 is enough. Either way, the owner is led to loosen a cap further than they need to.

### For the owner to decide
README.md or NOTES.md names each of these. I saw each one, and it could hurt.
1. **Room can break a preference that was met.** With `zq-index before zq-media before zq-ctl`, `zq-index at most 0`, and sizes of 1160, 1100 and 1000 MiB, `check` says that both are met (698 > 696 > 694) and exits with 0. `apply` then raises media to 10, just for the controller's room, so media dies before the indexer: UNMET, and exit code 1. NOTES.md allows that, since the indexer led by less than 0.3%. But it also says that "room is given up before any preference is", and the ticket says that room is given up first. Should a capped process keep a narrow lead, as a stuck one does?
2. **A daemon that forks twice keeps an inherited raise for good, whatever its cap.** A supervisor at 514 started `zq-media` that way, with `zq-media at most 100`. It stayed at 514 through `apply` and `restore`, and neither mentioned it. A controller that's restarted that way by a raised supervisor climbs each time (0, 4, 8, 12, 16), and `restore` leaves it there. Should there be a note for any process that's above its cap? That would also cover the open question in NOTES.md.
3. **A preference that's out of reach can still raise a process.** With two controllers, one of them at 500, and `zq-media at most 100`, media is raised to 14 to pass the other. The preference stays UNMET.
4. **A `watch` whose output isn't read stops guarding, and says nothing.** Once its pipe was full, I set the controller to 300, and media stayed at 14.
5. **Losing the ledger makes raises permanent.** After the state folder was removed under a `watch`, `restore` left the indexer at 30 and exited with 0. `watch` reports the loss of the folder, but not of ledger.json alone.
6. **A misspelled name passes as success.** `zq-media before zq-clt` is `idle`, protects nothing, and exits with 0.

## 2027-01-09, at 6a8223c
A second look at the same code, where the review above didn't go. Its bugs and gaps still stand, and aren't repeated. The machine and the way that sizes are given are the same.

**Tried, and found right:** 1,500 random graphs, for whether a cycle is refused and the one shown is real; 1,500 random rules files with caps, growths, `others` and hand-set biases, applied in turn to real processes, where each start, cap, verdict, plan from `check` and final `restore` agreed with /proc; `unit` patterns, on the one control group that I had; a process whose main thread has exited; a ledger edited to be from another boot; a `choom` that's missing, slow, hung or lying; four signals during a slow write, followed at once by `restore`; no environment, a removed working folder and an ignored SIGCHLD; odd `--state` and `--interval` values; and 6,300 heirs, which take 8 s to lower and 0.2 s a round after that.

**Not tried:** negative biases, other users, a /proc that hides processes, swap, real systemd units, a real reboot, and running out of memory.

### Bugs, worst first
**1. After one failed write to its log, `watch` never prints again, so the log can end on "met" for a preference that's unmet.** A disk that's full for a moment is enough.
- Input: `zq-index before zq-ctl`, with sizes of 100 and 500 MiB. Run `watch --interval 100ms` with its output in a file, and have just its second write fail:

      strace -o trace -P "$PWD/log" -e inject=write:error=ENOSPC:when=2 \
        oomorder --state state watch home.rules --interval 100ms > log

  Set the controller to 100 by hand, and a second later to 1000. Lowering the watch's file size limit for a second, with `prlimit`, does the same as strace.
- Right answer: the log gets the later lines, "set zq-index from 125 to 0" and UNMET, as it does when no write fails. At the least, standard error says that the output is lost. NOTES.md says that `watch` "prints changes of bias and of verdict" and "drops no line", and the spec says that the tool explains any preference that it can't secure.
- It did: it kept running and setting biases (125, and then 0), but never tried another write. Ten seconds later, the log still ended with "met zq-index before zq-ctl: scores 686 > 680", when the scores were 669 and 1346. Standard error was empty, even after the watch was stopped.

**2. `check` takes a running `watch` for one of the owner's processes, if a `command` pattern fits the name of the rules file.**
- Input: `zq-indexer` holds 100 MiB and `zq-ctl` 500 MiB. Put these in zq-indexer.rules, start `watch zq-indexer.rules`, and run `check zq-indexer.rules` beside it, with the same state folder.

      indexer before zq-ctl
      indexer = command *zq-indexer*

- Right answer: met, with exit code 0, as the watch says, and as `check` did just before the watch began. NOTES.md says that "a `command` pattern never matches the running oomorder itself", and that `check` can run beside another command.
- It did: every `check` exited with 1, and said "UNMET indexer before zq-ctl: oomorder[23705] scores 666 …; oomorder[23705] has a bias of 0, and needs at least 24". Its table planned 30 for the watch, which the watch never sets.
- It also gives a false "met". With `zq-index before controller` and `controller = command *zq-hass*` in zq-hass.rules, and no controller running, the watch said `idle`. `check` said "met zq-index before controller: scores 669 > 666; controller has room to grow by 97.3 MiB", of the watch.

### For the owner to decide
I saw each of these. README.md or NOTES.md allows each, or doesn't rule it out.
1. **Room counts memory that the kernel drops before it kills anything.** Some allocators give pages back by `MADV_FREE`, and those stay in a process's size until memory is short. An indexer that had freed 1000 MiB that way wasn't raised, and `apply` said "met", with room for a 500 MiB controller to grow by 506.6 MiB. Once I had the kernel reclaim those pages, the indexer held 15.7 MiB, and the controller went first. README.md names only mapped files. Should room leave these out too?
2. **A controller with a long name can be raised as one of the `others`, though a rule names it.** The rules were `others before zq-home-controller`, `others before zq-db` and `others = name zq-*`. With its command line set to "zq-home-controller: main loop", or to "hass", the controller no longer matched its name, and was raised from 0 to 14 to go before the database. The report said "no process matches zq-home-controller", and the exit code was 0. NOTES.md says how names over 15 bytes are found, but README.md doesn't warn of it.
3. **A child that chooses the same bias as its raised parent is lowered.** A cap makes that likelier, since it holds the parent at a round number. With `zq-index at most 300` and the indexer at its cap, its child started by `choom -n 300` was set "from 300 to 0", and `restore` left it at 0.
4. **A large process that forks can leave a child raised for good.** README.md's "moment of its parent's write" isn't so rare. With a 1000 MiB indexer that forked every 0.1 s, 2 of 40 runs of `apply` and `restore` left a child raised, the first at 262. In that one, `restore` exited with 0, and so did a second. With 200 MiB, or a fork each second, none of 40 did.
5. **A secure order is UNMET while the first process is starting a program.** Until it runs its program, a child from `posix_spawn` or `vfork` has its parent's name and a score of 0. The report is "zq-index[2390] scores 0 …; their sizes and biases should give the order, but the scores don't show it", with exit code 1. That happened in 9 of 300 runs of `apply` beside a tight loop of spawns, in none with 10 ms between them, and also with a child held in opening a pipe. Should such a child be left out of verdicts?
6. **`restore` can't lower anything while the ledger can't be saved.** With writes to files refused, it exited with 2 and left the indexer at 25, though the ledger on disk already had its start. `watch` stops adjusting for as long, but says so, and recovers.
