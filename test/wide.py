#!/usr/bin/env python3
"""Checks that one wide vendor doesn't make an easy market of 500 joined stalls slow."""
import os
import re
import subprocess


def write(name, lines):
    with open(name, "w") as file:
        file.writelines(line + "\n" for line in lines)


def run(stalls, vendors, competing, timeout):
    write("stalls", ["stall,frontage,power,water,neighbors,joins"] + stalls)
    write("vendors", ["vendor,sells,frontage,power,water,seniority,prefers"] + vendors)
    write("competing", competing)
    command = [os.environ["PROGRAM"], "stalls", "vendors", "competing"]
    report = subprocess.run(command, capture_output=True, text=True, check=True, timeout=timeout).stdout
    assert "its limit" not in report, "a search gave up"
    return report


def waiting_list(report):
    return re.findall(r"^\d+\. (\w+)$", report, re.M)


def left_of(stall):
    return f"S{stall - 1}" if stall % 10 else ""


PAIRS = [f"p{a},p{b}" for a in range(100) for b in range(a) if a // 10 == b // 10]

report = run(
    [f"S{s},3,,,,{left_of(s)}" for s in range(500)],
    ["Rugs,rugs,6,,,9,S0"] + [f"V{v},p{v % 100},3,,,1," for v in range(700)],
    PAIRS,
    timeout=10,
)
assert re.findall(r"^(S\d+) +Rugs", report, re.M) == ["S0", "S1"]
assert waiting_list(report) == [f"V{v}" for v in range(498, 700)]
