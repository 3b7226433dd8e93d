# Reviews

## 2027-01-09, at 2c2a2bc
I ran the built program as root on my own processes, on a real kernel with 23.5 GiB and no swap, so a point of bias is about 24 MiB. Sizes below are what a process allocated. All start at 0 unless a bias is given.

**Tried, and found right:** caps at the edge of room and of reach, lowered between runs; odd numbers, CRLF and quotes in the rules; process names with control characters, bad UTF-8 or text like /proc's own; rules and a state folder reached through links, and rules from a pipe; a ledger cut at every byte; 40 runs at once; 200 runs sent a kill at a random moment; a watch through 2,000 changes, with no leak; a chain of 3,000 names; and 2,000 processes, which take under 3 s to raise or restore. Processes that fork, exec and end all the time found bug 2, and nothing else.

**Not tried:** negative biases, other users, a /proc that hides processes, swap, `unit` patterns, a reboot, and running out of memory.

### Bugs, worst first
**1. A controller that shares its address space with one of the `others` is driven up to 1000, and can be left raised.** Few programs do this, but the result is the opposite of what was asked for.
- Input: `zq-ctl` holds 200 MiB, and starts a helper by `clone(CLONE_VM | SIGCHLD)`, which names itself `zq-helper`. Linux keeps the two biases equal. Run `watch` with:

      others before zq-ctl
      others = name zq-*
      zq-ctl at most 0

- Right answer: UNMET, with the controller still at 0. It goes before nothing (NOTES.md, rule 5), and its cap is 0 (rule 9).
- It did: each round set the helper 6 higher, and the controller went with it: 6, 12, 18 and so on to 1000. They later came down and climbed again. The report said UNMET, but never that the controller had been raised. I stopped at 186 and ended the helper. `restore` then printed nothing, exited with 0, and left the controller at 186.

**2. `restore` fails if a raised process ends while it runs, and says that the process is still running.**
- Input: `zq-job before zq-ctl`, where `zq-ctl` holds 500 MiB and `zq-job` is a copy of `sleep`. Eight shell loops run `zq-job 0.5` over and over. Run `apply`, and then `restore`. To see it every time, put a `choom` on the PATH that runs the real one, kills the process that it was given, and waits 0.1 s.
- Right answer: exit code 0, and no FAILED line. Every living process is back at its start, and NOTES.md has this failure only for a *running* process that can't be measured.
- It did: in 50 of 300 tries, it exited with 1 and printed "FAILED to restore process 29080: it's running, but can't be measured". The process was gone each time. In that try, it had just printed "set zq-job[29080] from 30 to 0".

**3. The reason blames a cap that's high enough, or asks for more than is needed.**
- Input: `zq-ctl` holds 2000 MiB and `zq-media` 1000 MiB. Run `apply` with the rules below, which gives media 66. Then start `zq-index` with 500 MiB, and run `check`.

      zq-index before zq-media before zq-ctl
      zq-index at most 80

- Right answer: UNMET only because the plan hasn't been applied yet. The ticket gives the cap as the reason for a pair that it puts out of reach, and says that `check` plans with the caps.
- It did: "zq-index[2117] would need a bias of 90, and the most is 80", under a table that plans 80 and 56. The next `apply` met both preferences. With a cap of 60, `apply` itself says "would need a bias of 90", though a cap of 69 is enough. Either way, the owner is led to loosen a cap further than they need to.

### For the owner to decide
README.md or NOTES.md names each of these. I saw each one, and it could hurt.
1. **Room can break a preference that was met.** With `zq-index before zq-media before zq-ctl`, `zq-index at most 0`, and sizes of 1160, 1100 and 1000 MiB, `check` says that both are met (698 > 696 > 694) and exits with 0. `apply` then raises media to 10, just for the controller's room, so media dies before the indexer: UNMET, and exit code 1. NOTES.md allows that, since the indexer led by less than 0.3%. But it also says that "room is given up before any preference is", and the ticket says that room is given up first. Should a capped process keep a narrow lead, as a stuck one does?
2. **A daemon that forks twice keeps an inherited raise for good, whatever its cap.** A supervisor at 514 started `zq-media` that way, with `zq-media at most 100`. It stayed at 514 through `apply` and `restore`, and neither mentioned it. A controller that's restarted that way by a raised supervisor climbs each time (0, 4, 8, 12, 16), and `restore` leaves it there. Should there be a note for any process that's above its cap? That would also cover the open question in NOTES.md.
3. **A preference that's out of reach can still raise a process.** With two controllers, one of them at 500, and `zq-media at most 100`, media is raised to 14 to pass the other. The preference stays UNMET.
4. **A `watch` whose output isn't read stops guarding, and says nothing.** Once its pipe was full, I set the controller to 300, and media stayed at 14.
5. **Losing the ledger makes raises permanent.** After the state folder was removed under a `watch`, `restore` left the indexer at 30 and exited with 0. `watch` reports the loss of the folder, but not of ledger.json alone.
6. **A misspelled name passes as success.** `zq-media before zq-clt` is `idle`, protects nothing, and exits with 0.
