"""Runs the built program, whose path is in PROGRAM."""
import os
import subprocess


def run(arguments, text=""):
    command = [os.environ["PROGRAM"], *arguments]
    return subprocess.run(command, input=text, capture_output=True, encoding="utf-8")


def output(arguments, text=""):
    """What a run prints, which has to end without a complaint."""
    ended = run(arguments, text)
    assert (ended.returncode, ended.stderr) == (0, ""), (arguments, text, ended.stderr)
    return ended.stdout


def handout(text, options):
    return output(["handout", "-", *options], text)
