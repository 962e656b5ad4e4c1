"""What the scripts share: running the built program, $PROGRAM, and reading what it prints.

This isn't a test itself. Each script has its own checks of the rules.
"""
import os
import re
import subprocess

STALL_COLUMNS = "stall,frontage,power,water"
VENDOR_COLUMNS = "vendor,sells,frontage,power,water,seniority,prefers"


def write_market(stalls, vendors, competing, last_stall_columns="neighbors,joins"):
    """Writes the three files from their rows, which are given without headings."""
    files = {
        "stalls": [f"{STALL_COLUMNS},{last_stall_columns}"] + stalls,
        "vendors": [VENDOR_COLUMNS] + vendors,
        "competing": competing,
    }
    for name, lines in files.items():
        with open(name, "w") as file:
            file.writelines(line + "\n" for line in lines)


def run(timeout=None):
    """Returns the report on the market that was last written. Any exit code but 0 fails the test."""
    command = [os.environ["PROGRAM"], "stalls", "vendors", "competing"]
    finished = subprocess.run(command, capture_output=True, text=True, timeout=timeout)
    assert finished.returncode == 0, f"exit code {finished.returncode}: {finished.stderr}"
    return finished.stdout


def placements(report):
    """Returns (3, 7) for the row in which V7 has S3, and so on, in the report's order."""
    return [(int(s), int(v)) for s, v in re.findall(r"^S(\d+) +V(\d+)", report, re.M)]


def places_and_choices(report):
    """Returns each placed vendor with what the Got column says, whichever stalls they have."""
    return set(re.findall(r"^S\d+ +(V\d+) .*  (\w.*)$", report, re.M))
