#!/usr/bin/env python3
"""Gives the built program nearly the longest arguments that a system will pass."""
import os
import subprocess


def refusal(*arguments):
    """Returns the program's complaint, which has to come promptly and with no card."""
    command = [os.environ["PROGRAM"], *arguments]
    refused = subprocess.run(command, capture_output=True, encoding="utf-8", timeout=30)
    assert refused.returncode == 2 and not refused.stdout, refused.returncode
    return refused.stderr


# A name, a memory and an agreed sentence.
for option in ("--", "-m", "-a"):
    refusal(option, "ab " * 40_000 + "c.")

# A --says, whether its words are found everywhere, nearly everywhere or once.
memory = "a " * 65_000 + "b."
half = "a " * 32_000
for says in (f"{half}|c", f"{half}c|d", f"{half}b|c", f"b|{half}{half}"):
    refusal("Ama", "-m", memory, "--says", f"Ama: {says}")

# A --wears, which is quoted whole.
for choice, ending in (("Ama: " + "red " * 30_000, "green"), ("a " * 60_000 + ": red", "you gave")):
    complaint = refusal("Ama", "--wears", choice)
    assert choice in complaint and complaint.endswith(f"{ending}\n"), complaint[-200:]
