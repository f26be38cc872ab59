#!/usr/bin/env python3
"""Searches for a lost or repeated reply for longer than the gate does, with several faults at once.

Usage: slow/faults.py [TIME], where TIME is 5m unless it's given.
"""
import json, os, subprocess, sys

os.chdir(os.path.join(os.path.dirname(os.path.abspath(__file__)), ".."))


def stet_test(title, *options):
    """Runs the tests that have this in their title, and returns stet's counts."""
    command = ["stet", "test", "src/main.tests", "--only", title, "--json", *options]
    report = json.loads(subprocess.run(command, stdout=subprocess.PIPE).stdout)
    assert report["ok"], f"a test of {title!r} failed"
    return report["counts"]


# The gate would still pass if a longer delivery left it with only a sample of these.
counts = stet_test("no single fault", "--thorough")
print(f"{counts['faults_tried']} of {counts['faults']} single faults were tried.")
assert 0 < counts["faults"] == counts["faults_tried"], "cut the run into smaller parts"

counts = stet_test("whatever fails", "--for", sys.argv[1] if len(sys.argv) > 1 else "5m")
print(f"{counts['runs']} runs passed.")
