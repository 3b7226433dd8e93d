#!/usr/bin/env python3
"""Runs the built program on child processes of this script, and checks the kernel's own files."""
import contextlib
import os
import re
import resource
import select
import shutil
import signal
import subprocess
import sys
import time
import unittest
from pathlib import Path
from tempfile import TemporaryDirectory

# Takes a name, and then carries out each line of its input, which it answers with its pid.
WORKER = """
import ctypes, mmap, os, signal, sys
signal.signal(signal.SIGCHLD, signal.SIG_IGN)

def rename(name):
    with open("/proc/self/comm", "w") as comm:
        comm.write(name)

def serve(name, orders, answers):
    rename(name)
    print(os.getpid(), file=answers, flush=True)
    for line in orders:
        verb, *words = line.split()
        if verb == "hold":
            held = None
            held = b"x" * (int(words[0]) << 20)
        elif verb == "map":
            with open(words[0], "rb") as file:
                mapped = mmap.mmap(file.fileno(), 0, mmap.MAP_SHARED | mmap.MAP_POPULATE, mmap.PROT_READ)
        elif verb == "evict":
            mapped.madvise(mmap.MADV_DONTNEED)
        elif verb == "share":  # It answers with the pid of a child that sleeps in this address space.
            libc, stack, clone_vm = ctypes.CDLL(None), ctypes.create_string_buffer(1 << 16), 0x100
            rename(words[0])
            child = libc.clone(libc.sleep, ctypes.byref(stack, len(stack) - 64), clone_vm | signal.SIGCHLD, 120)
            rename(name)
            print(child, file=answers, flush=True)
            continue
        elif verb == "fork" and os.fork() == 0:
            held = None
            answers.close()
            serve(words[0], open(words[1]), open(words[2], "w"))
        print(os.getpid(), file=answers, flush=True)
    os._exit(0)

serve(sys.argv[1], sys.stdin, sys.stdout)
"""

# No other process has these names, so no other is touched.
CONTROLLER, MEDIA, INDEXER, HELPER = (f"{role}-{os.getpid()}" for role in ("ctl", "media", "index", "help"))
# Rules that are applied have to narrow `others` to those names, or it would take the machine's own processes.
NARROWED = "".join(f"others = name {name}\n" for name in (CONTROLLER, MEDIA, INDEXER, HELPER))
START = int(Path("/proc/self/oom_score_adj").read_text())


class Worker:
    def __init__(self, orders, answers):
        self.orders, self.answers = orders, answers
        self.pid = int(answers.readline())
        self.folder = Path(f"/proc/{self.pid}")

    def tell(self, *words):
        print(*words, file=self.orders, flush=True)
        return self.answers.readline()

    def resize(self, mib):
        self.tell("hold", mib)

    def end(self):
        self.orders.close()
        if not self.answers.closed:
            self.answers.read()
            self.answers.close()

    def bias(self):
        return int((self.folder / "oom_score_adj").read_text())

    def set_bias(self, bias):
        (self.folder / "oom_score_adj").write_text(str(bias))

    def score(self):
        return int((self.folder / "oom_score").read_text())


class RealKernel(unittest.TestCase):
    def setUp(self):
        folder = TemporaryDirectory()
        self.addCleanup(folder.cleanup)
        self.program = [os.environ["PROGRAM"], "--state", f"{folder.name}/state"]
        self.rules = Path(folder.name, "rules")
        self.rules.write_text(f"{INDEXER} before {MEDIA} before {CONTROLLER}\n")
        self.controller = self.spawn(CONTROLLER, 200)
        self.indexer = self.spawn(INDEXER, 1)

    def spawn(self, name, mib):
        child = subprocess.Popen(
            [sys.executable, "-c", WORKER, name], stdin=subprocess.PIPE, stdout=subprocess.PIPE, text=True
        )
        self.addCleanup(child.wait)
        return self.take_on(Worker(child.stdin, child.stdout), mib)

    def fork(self, parent, name, mib=0):
        (its_orders, orders), (answers, its_answers) = os.pipe(), os.pipe()
        parent.tell("fork", name, *(f"/proc/{os.getpid()}/fd/{end}" for end in (its_orders, its_answers)))
        worker = Worker(open(orders, "w"), open(answers))
        os.close(its_orders)
        os.close(its_answers)
        return self.take_on(worker, mib)

    def share(self, parent, name):
        """Starts a helper in its parent's address space. Returns its pid, and a function that ends it."""
        pid = int(parent.tell("share", name))
        handle = os.pidfd_open(pid)
        self.addCleanup(os.close, handle)

        def end():
            with contextlib.suppress(ProcessLookupError):
                signal.pidfd_send_signal(handle, signal.SIGKILL)
            select.select([handle], [], [], 30)

        self.addCleanup(end)
        return pid, end

    def take_on(self, worker, mib):
        self.addCleanup(worker.end)
        worker.resize(mib)
        return worker

    def run_tool(self, code, *arguments, env=None):
        done = subprocess.run([*self.program, *arguments], capture_output=True, text=True, timeout=60, env=env)
        self.assertEqual(done.returncode, code, done)
        return done.stdout + done.stderr

    def with_choom(self, script):
        """Returns an environment in which choom is this shell script."""
        choom = self.rules.with_name("choom")
        choom.write_text(f"#!/bin/sh\n{script}\n")
        choom.chmod(0o755)
        return {**os.environ, "PATH": f"{choom.parent}:{os.environ['PATH']}"}

    def start_watch(self, rules=None, **streams):
        watch = subprocess.Popen([*self.program, "watch", rules or self.rules, "--interval", "50ms"], **streams)
        self.addCleanup(watch.communicate)
        self.addCleanup(watch.kill)
        return watch

    def eventually(self, condition):
        deadline = time.monotonic() + 30
        while not condition():
            self.assertLess(time.monotonic(), deadline)
            time.sleep(0.02)

    def test_watch_follows_sizes_and_survives_a_kill(self):
        watch = self.start_watch(stdout=subprocess.PIPE)
        self.assertTrue(watch.stdout.readline().startswith(b"set "))
        self.assertIn("another oomorder", self.run_tool(2, "restore"))

        self.controller.resize(600)
        media = self.spawn(MEDIA, 20)
        self.eventually(lambda: self.indexer.score() > media.score() > self.controller.score())

        for worker in (media, self.controller):
            worker.end()  # It stays as a zombie, which holds no memory.
        self.eventually(lambda: self.indexer.bias() == START)

        restarted = self.spawn(CONTROLLER, 100)
        self.eventually(lambda: self.indexer.score() > restarted.score())
        watch.kill()
        self.run_tool(0, "restore")
        self.assertEqual(self.indexer.bias(), START)

    def test_a_watch_says_that_output_was_lost_and_reports_afresh(self):
        self.rules.write_text(f"{INDEXER} before {CONTROLLER}\n")
        log, errors = self.rules.with_name("log"), self.rules.with_name("errors")
        log.write_text("\n" * 10_000)  # So a limit on the size of files stops only the log.
        with log.open("a") as output, errors.open("w") as error_output:
            watch = self.start_watch(stdout=output, stderr=error_output)
        self.eventually(lambda: "met " in log.read_text())

        limits = resource.prlimit(watch.pid, resource.RLIMIT_FSIZE)
        resource.prlimit(watch.pid, resource.RLIMIT_FSIZE, (log.stat().st_size + 2, limits[1]))
        self.controller.set_bias(1000)
        self.eventually(lambda: self.indexer.bias() == START and "output was lost" in errors.read_text())
        time.sleep(0.3)
        resource.prlimit(watch.pid, resource.RLIMIT_FSIZE, limits)
        self.eventually(lambda: log.read_text().splitlines()[-1].startswith("UNMET "))
        self.assertEqual(len(errors.read_text().splitlines()), 1)

    def test_a_closed_pipe_ends_a_watch_quietly(self):
        reader, writer = os.pipe()
        os.close(reader)
        watch = self.start_watch(stdout=writer, stderr=subprocess.PIPE)
        os.close(writer)
        self.assertEqual((watch.communicate(timeout=30)[1], watch.returncode), (b"", -signal.SIGPIPE))

    def test_check_does_not_take_a_running_watch_for_the_controller(self):
        self.rules = self.rules.with_name(f"{MEDIA}.rules")
        self.rules.write_text(f"{INDEXER} before controller\ncontroller = command *{MEDIA}*\n")
        watch = self.start_watch(stdout=subprocess.PIPE)
        self.assertTrue(watch.stdout.readline().startswith(b"idle "))
        self.assertIn("no process matches controller", self.run_tool(0, "check", self.rules))

    def test_no_running_oomorder_matches_a_command_pattern_or_is_one_of_the_others(self):
        program, folder = Path(self.program[0]).resolve(), self.rules.parent
        idle = folder / "idle"
        idle.write_text(f"{MEDIA} before {HELPER}\n")
        pids = []
        for at, (name, install) in enumerate(
            [(program.name, os.symlink), ("guard", os.symlink), (program.name, shutil.copy), ("oomorder", shutil.copy)]
        ):
            (folder / str(at)).mkdir()
            installed = folder / str(at) / name
            install(program, installed)
            self.program = [installed, "--state", folder / str(at) / "state"]
            watch = self.start_watch(idle, stdout=subprocess.PIPE)
            watch.stdout.readline()
            pids.append(watch.pid)
            installed.unlink()  # As an upgrade does.

        self.program[0] = program
        lookalike = self.spawn("oomorder-ui", 1)
        for first, lines in [("others", "others over 0M"), ("a", "a = command *")]:
            self.rules.write_text(f"{first} before b\nb = command '* {CONTROLLER}'\n{lines}\n")  # This is only checked.
            said = self.run_tool(1, "check", self.rules)
            self.assertIn(f"[{lookalike.pid}]", said)
            self.assertEqual([pid for pid in pids if f"[{pid}]" in said], [])

    def test_check_apply_and_restore(self):
        media = self.spawn(MEDIA, 50)
        self.indexer.set_bias(START + 1)
        workers = [self.indexer, media, self.controller]
        self.assertIn("UNMET", self.run_tool(1, "check", self.rules))
        self.assertEqual([worker.bias() for worker in workers], [START + 1, START, START])

        self.assertEqual(self.run_tool(0, "apply", self.rules).count("met  "), 2)
        self.controller.resize(250)  # This is within its room.
        self.assertGreater(self.indexer.score(), media.score())
        self.assertGreater(media.score(), self.controller.score())
        self.assertEqual(self.controller.bias(), START)
        self.run_tool(0, "check", self.rules)

        self.run_tool(0, "restore")
        self.assertEqual([worker.bias() for worker in workers], [START + 1, START, START])

    def test_a_restarted_controller_does_not_keep_its_supervisors_raise(self):
        self.controller.end()
        supervisor = self.indexer
        controller = self.fork(supervisor, CONTROLLER, 200)
        self.run_tool(0, "apply", self.rules)
        raised = supervisor.bias()
        self.assertGreater(raised, START)
        for _ in range(5):
            controller.end()
            controller = self.fork(supervisor, CONTROLLER, 199)  # A few pages more could take another point.
            self.run_tool(0, "apply", self.rules)
            self.assertEqual((supervisor.bias(), controller.bias()), (raised, START))

        self.run_tool(0, "restore")
        self.assertEqual((supervisor.bias(), controller.bias()), (START, START))

    def test_restore_takes_back_only_the_raises_that_were_inherited(self):
        elder = self.fork(self.indexer, HELPER)
        self.run_tool(0, "apply", self.rules)
        raised = self.indexer.bias()
        elder.set_bias(raised)
        willful, heir = self.fork(self.indexer, HELPER), self.fork(self.indexer, HELPER)
        willful.set_bias(START + 300)
        grandchild = self.fork(heir, HELPER)

        self.run_tool(0, "restore")
        workers = [elder, willful, self.indexer, heir, grandchild]
        self.assertEqual([worker.bias() for worker in workers], [raised, START + 300, START, START, START])

    def test_a_lead_outlasts_the_eviction_of_mapped_files(self):
        self.run_tool(0, "apply", self.rules)
        unmapped = self.indexer.bias()
        self.run_tool(0, "restore")

        database = self.rules.with_name("database")
        with database.open("wb") as file:
            file.truncate(400 << 20)
        self.indexer.tell("map", database)
        if int(re.search(r"RssFile:\s*(\d+)", (self.indexer.folder / "status").read_text())[1]) < 400 << 10:
            self.skipTest("the temporary folder is in memory, so its files count as shared memory")

        self.run_tool(0, "apply", self.rules)
        self.assertAlmostEqual(self.indexer.bias(), unmapped, delta=1)
        self.indexer.tell("evict")
        self.assertGreater(self.indexer.score(), self.controller.score())

    def test_a_process_is_found_by_its_command_line(self):
        self.rules.write_text(f"a before {CONTROLLER}\na = command '* {INDEXER}'\n")
        self.run_tool(0, "apply", self.rules)
        self.assertGreater(self.indexer.score(), self.controller.score())

    def test_a_hopeless_preference_is_explained(self):
        self.controller.set_bias(1000)
        self.assertIn("and the most is 1000", self.run_tool(1, "apply", self.rules))
        self.assertEqual((self.indexer.bias(), self.controller.bias()), (START, 1000))

    def test_a_cap_costs_room_first_and_then_the_preference(self):
        def apply_with_cap(code, cap):
            self.rules.write_text(f"{INDEXER} before {CONTROLLER}\n{CONTROLLER} grows 1024G\n{INDEXER} at most {cap}\n")
            return self.run_tool(code, "apply", self.rules)

        self.controller.set_bias(START + 100)
        for cap in (START + 400, START + 399):
            self.assertIn("room to grow by only", apply_with_cap(0, cap))
            self.assertEqual(self.indexer.bias(), cap)
            self.assertGreater(self.indexer.score(), self.controller.score())

        self.assertIn(f"and the most is {START + 100}\n", apply_with_cap(1, START + 100))
        self.assertEqual(self.indexer.bias(), START)

    def test_a_refused_write_exits_with_1_though_the_order_holds(self):
        refusing = self.with_choom("echo denied >&2; exit 1")
        self.rules.write_text(f"{INDEXER} before {CONTROLLER}\n")
        self.run_tool(0, "apply", self.rules)

        self.rules.write_text(f"{INDEXER} before {CONTROLLER}\n{CONTROLLER} grows 100000%\n")
        said = self.run_tool(1, "apply", self.rules, env=refusing)
        self.assertEqual([line.split()[0] for line in said.splitlines()], ["FAILED", "met"])
        self.assertIn(": denied", self.run_tool(1, "restore", env=refusing))
        self.run_tool(0, "restore")
        self.assertEqual(self.indexer.bias(), START)

    def test_the_other_writes_are_planned_around_a_refused_one(self):
        sizes = re.findall(r"(?:Mem|Swap)Total:\s*(\d+)", Path("/proc/meminfo").read_text())
        if not 4 << 20 <= sum(map(int, sizes)) <= 24 << 20:
            self.skipTest("these sizes are for a machine of 4 to 24 GiB")

        self.indexer.resize(600)
        media = self.spawn(MEDIA, 400)
        self.rules.write_text(f"{INDEXER} before {MEDIA} before {CONTROLLER}\n{CONTROLLER} grows 2G\n")
        refusing = self.with_choom(f'[ "$2" != {self.indexer.pid} ] && exec "{shutil.which("choom")}" "$@"')
        said = self.run_tool(1, "apply", self.rules, env=refusing)
        self.assertEqual([line.split()[0] for line in said.splitlines()], ["FAILED", "set", "met", "met"])
        self.assertEqual(said.count(" only "), 2)
        self.assertGreater(self.indexer.score(), media.score())

    def test_a_kill_in_the_middle_of_a_write_ends_choom_and_keeps_the_start(self):
        pipe = self.rules.with_name("pipe")
        os.mkfifo(pipe)
        reader = os.open(pipe, os.O_RDONLY | os.O_NONBLOCK)
        self.addCleanup(os.close, reader)
        hanging = self.with_choom(f'exec >"{pipe}"; "{shutil.which("choom")}" "$@" >&2; echo; exec sleep 60')
        tool = subprocess.Popen([*self.program, "apply", self.rules], env=hanging)
        self.addCleanup(tool.wait)
        self.addCleanup(tool.kill)

        def read_pipe():
            """Returns b"" if no choom has the pipe open, and None if one does but is silent."""
            try:
                return os.read(reader, 1)
            except BlockingIOError:
                return None

        self.eventually(lambda: read_pipe() == b"\n")
        self.assertGreater(self.indexer.bias(), START)
        tool.kill()
        self.eventually(lambda: read_pipe() == b"")
        self.run_tool(0, "restore")
        self.assertEqual(self.indexer.bias(), START)

    def test_the_large_others_go_before_the_controller(self):
        backup, dashboard = self.spawn(HELPER, 150), self.spawn(MEDIA, 80)
        self.rules.write_text(f"others before {CONTROLLER}\n{NARROWED}")
        said = self.run_tool(0, "apply", self.rules)
        self.assertEqual([line.split()[0] for line in said.splitlines()], ["set", "set", "met"])
        self.assertGreater(min(backup.score(), dashboard.score()), self.controller.score())
        self.assertEqual((self.indexer.bias(), self.controller.bias()), (START, START))

        rows = self.run_tool(0, "check", self.rules).split("\n\n")[0].splitlines()[1:]
        self.assertEqual([row.split()[0] for row in rows], ["others", "others", CONTROLLER])

    def test_one_of_the_others_counts_down_to_half_the_floor(self):
        job = self.spawn(HELPER, 0)
        self.rules.write_text(f"others before {CONTROLLER}\nothers over 100M\n{NARROWED}")
        for mib, verdict in [(80, "idle"), (120, "met"), (80, "met"), (30, "idle"), (80, "idle")]:
            job.resize(mib)
            said = self.run_tool(0, "apply", self.rules)
            self.assertEqual((said.splitlines()[-1].split()[0], job.bias() > START), (verdict, verdict == "met"))

    def test_others_stands_in_the_middle_of_a_chain(self):
        backup = self.spawn(HELPER, 100)
        self.rules.write_text(f"{INDEXER} before others before {CONTROLLER}\n{NARROWED}")
        self.assertEqual(self.run_tool(0, "apply", self.rules).count("met  "), 2)
        self.assertGreater(self.indexer.score(), backup.score())
        self.assertGreater(backup.score(), self.controller.score())

        backup.end()
        said = self.run_tool(0, "apply", self.rules)
        self.assertEqual(said.count("no process matches others"), 2)
        self.assertIn(f"met    {INDEXER} before {CONTROLLER} (implied)", said)
        self.run_tool(0, "restore")
        self.assertEqual((self.indexer.bias(), self.controller.bias()), (START, START))

    def test_with_no_definition_any_process_but_the_tool_may_be_one_of_the_others(self):
        self.rules.write_text(f"others before {CONTROLLER}\nothers over 0M\n")  # This is only checked.
        tool = subprocess.Popen([*self.program, "check", self.rules], stdout=subprocess.PIPE, text=True)
        said = tool.communicate(timeout=60)[0]
        self.assertEqual(tool.returncode, 1)
        self.assertRegex(said, rf"others +{INDEXER}\[{self.indexer.pid}\]")
        self.assertNotIn(f"[{tool.pid}]", said)

    def test_a_controller_is_not_raised_through_its_helper(self):
        helper, end_helper = self.share(self.controller, HELPER)
        self.rules.write_text(f"others before {CONTROLLER}\n{CONTROLLER} at most 0\n{NARROWED}")
        writes = self.rules.with_name("writes")
        counting = self.with_choom(f'echo >>"{writes}"; exec "{shutil.which("choom")}" "$@"')
        watch = self.start_watch(stdout=subprocess.PIPE, text=True, env=counting)
        reason = f"; {HELPER}[{helper}] shares its bias with {CONTROLLER}[{self.controller.pid}]\n"
        self.assertRegex(watch.stdout.readline(), f"^UNMET .*{re.escape(reason)}")
        time.sleep(0.5)
        self.assertEqual((self.controller.bias(), writes.read_text().count("\n")), (START, 2))
        self.assertIn(reason, self.run_tool(1, "check", self.rules))

        watch.kill()
        end_helper()
        self.run_tool(0, "restore")
        self.assertEqual(self.controller.bias(), START)

    def test_a_kill_just_after_a_shared_write_keeps_both_starts(self):
        _, end_helper = self.share(self.controller, HELPER)
        self.rules.write_text(f"{HELPER} before {CONTROLLER}\n")
        killing = self.with_choom(f'"{shutil.which("choom")}" "$@"; kill -9 $PPID')
        self.run_tool(-signal.SIGKILL, "apply", self.rules, env=killing)
        self.assertGreater(self.controller.bias(), START)
        end_helper()
        self.run_tool(0, "restore")
        self.assertEqual(self.controller.bias(), START)

    def test_forks_are_not_taken_for_sharers(self):
        parent = self.spawn(MEDIA, 0)
        forks = [self.fork(parent, INDEXER) for _ in range(3)]
        helper, _ = self.share(forks[1], HELPER)
        said = self.run_tool(1, "apply", self.rules)
        self.assertIn(f"{INDEXER}[{forks[1].pid}] shares its bias with {HELPER}[{helper}]", said)
        self.assertEqual([worker.bias() > START for worker in (parent, *forks)], [True, True, False, True])

    def test_a_cycle_changes_nothing(self):
        self.rules.write_text(f"{INDEXER} before {CONTROLLER}\na before b before a\n")
        self.assertIn("circular: a before b before a", self.run_tool(2, "apply", self.rules))
        self.assertEqual(self.indexer.bias(), START)

    def test_help_and_a_missing_file(self):
        self.assertIn("usage", self.run_tool(0, "--help"))
        self.assertIn("no such file", self.run_tool(2, "check", "missing"))


unittest.main()
