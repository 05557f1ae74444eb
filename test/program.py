"""Runs the built program for the scripts beside this file, which each start in an empty folder."""
import os
import subprocess


def command_line(*arguments, journal="lab"):
    return [os.environ["PROGRAM"], journal, *arguments]


def try_spinner(*arguments, journal="lab"):
    """Runs a command, and returns how it ended."""
    return subprocess.run(
        command_line(*arguments, journal=journal), capture_output=True, text=True, timeout=60
    )


def spinner(*arguments, journal="lab"):
    """Expects the command to succeed, and returns the lines that it printed."""
    done = try_spinner(*arguments, journal=journal)
    assert done.returncode == 0, (arguments, done.stderr)
    return done.stdout.splitlines()
