"""Runs the built program, whose path is in PROGRAM. A keyword argument is one of its options."""
import os
import subprocess

PROGRAM = os.environ["PROGRAM"]


def attempt(command, file, **options):
    """Returns the exit code and what was printed, for a command that may be refused."""
    words = [word for name, value in options.items() for word in (f"--{name}", str(value))]
    return subprocess.run([PROGRAM, command, file, *words], capture_output=True, text=True)


def run(command, file, **options):
    """Returns what a command prints. It has to succeed."""
    ran = attempt(command, file, **options)
    assert ran.returncode == 0, ran
    return ran.stdout


def reduce(budget):
    return run("reduce", "picture", preset="preset", ball="ball", budget=budget)


def show():
    return run("show", "preset")


def recall(turn, width):
    return run("recall", "preset", wall="wall", rig="rig", turn=turn, width=width)
