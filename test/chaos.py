#!/usr/bin/env python3
"""Kills, pauses and restarts real island processes at random, and compares the story with a calm run's."""
import os
import random
import signal
import subprocess
import time

PROGRAM = os.environ["PROGRAM"]
NAMES = ["A", "B", "C", "D", "E"]
PLAN = """
seed 11
seasons 150
wanderlust 50
storms 5
island A 200 100
island B 40 10
island C 60 0
island D 30 30
island E 150 80
route A B 200
route B C 200
route C A 300
route C D 100
route D E 250
""" + "".join(f"release {NAMES[season % 5]} {season} 20\n" for season in range(3, 151, 3))
started = []


def islands(*arguments):
    return subprocess.run([PROGRAM, *arguments], check=True, stdout=subprocess.PIPE, text=True, timeout=60).stdout


def start(world, name, *options):
    with open(f"{world}.{name}.err", "w") as errors:
        started.append(subprocess.Popen([PROGRAM, "run", world, name, *options], stdout=subprocess.DEVNULL, stderr=errors))
    return started[-1]


def finish(processes):
    for process in processes:
        assert process.wait(timeout=200) == 0


def kill(process):
    process.kill()
    assert process.wait() in (0, -signal.SIGKILL)


def expect_message(world, name, text):
    deadline = time.monotonic() + 60
    while text not in open(f"{world}.{name}.err").read():
        assert time.monotonic() < deadline, f"{name} never said: {text}"
        time.sleep(0.05)


def expect_same_story(world):
    # The files themselves differ, since a spare slot shows which of two crossings came first.
    for command in [["voles"], ["check"], ["chart", "--format", "csv"]]:
        assert islands(*command, world) == islands(*command, "calm"), command


def run_calmly():
    islands("new", "plan", "calm")
    finish([start("calm", name) for name in NAMES])


def run_with_missing_neighbor():
    islands("new", "plan", "missing")
    processes = [start("missing", name) for name in "ABCD"]
    expect_message("missing", "D", "D: waiting for E, which isn't running")
    expect_message("missing", "C", "C: waiting for D, which is paused or behind")
    finish(processes + [start("missing", "E")])
    expect_same_story("missing")


def run_in_chaos(seed):
    dice = random.Random(seed)
    islands("new", "plan", "chaos")
    processes = {name: start("chaos", name) for name in NAMES}
    for _ in range(300):
        time.sleep(dice.random() * 0.005)
        name = dice.choice(NAMES)
        if dice.random() < 0.6:
            kill(processes[name])
            islands("check", "chaos")
            processes[name] = start("chaos", name)
        else:
            # It may well be paused with two regions locked, which mustn't stop a reader.
            processes[name].send_signal(signal.SIGSTOP)
            islands("check", "chaos")
            processes[name].send_signal(signal.SIGCONT)
    finish(processes.values())
    expect_same_story("chaos")


with open("plan", "w") as plan:
    plan.write(PLAN)
try:
    run_calmly()
    run_with_missing_neighbor()
    chaos_seed = random.randrange(1 << 32)
    print("seed", chaos_seed)
    run_in_chaos(chaos_seed)
finally:
    for leftover in started:
        leftover.kill()
