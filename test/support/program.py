"""Runs the built program."""
import os
import subprocess


def run(folder, *options):
    done = subprocess.run([os.environ["PROGRAM"], folder, *options], capture_output=True, text=True)
    return done.returncode, done.stdout


def timed(*arguments):
    before = os.times().children_user
    code, printed = run(*arguments)
    return code, printed, os.times().children_user - before
