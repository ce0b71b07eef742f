"""Runs the built program, $PROGRAM."""
import json
import os
import subprocess


def run(voyage, effort, *options):
    """Returns the exit code, and what was printed."""
    command = [os.environ["PROGRAM"], "-", "--effort", str(effort), *options]
    done = subprocess.run(command, input=json.dumps(voyage), stdout=subprocess.PIPE, text=True)
    return done.returncode, done.stdout


def printed_plan(voyage, effort, *options):
    code, printed = run(voyage, effort, *options)
    assert code == 0, (code, printed)
    return printed
