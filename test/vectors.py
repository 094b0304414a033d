#!/usr/bin/env python3
# SPEC.md asks for a vector comparison at each node. The source only has a loop that the compiler
# turns into one, and the answers are the same if it doesn't, so this reads the machine code.
import os
import platform
import re
import subprocess
import sys
from collections import Counter

NODE_BYTES = 64
VECTOR_BYTES = {"x": 16, "y": 32, "z": 64}
KEY_BITS = {"d": 32, "q": 64}

# Each processor's copy of a function, and the comparisons that a node should take there.
COPIES = {"AVX-512": 1, "AVX2": 2, "SSE": 4}

# The nodes that each piece of a function should search, by the size of their keys.
PIECES = {
    "ZoneMap.find": [
        (64, 64, 32, 32, 32),  # The top two levels, and a page's root, branch and leaf.
        (64,),  # The loop over the levels between them.
    ],
    "ZoneMap.find_all": [
        (64, 64, 32, 32, 32),  # A short list goes through `find`,
        (64,),  # and its loop.
        (64, 64),  # A tree of only two levels.
        (64, 64),  # The top two levels of a larger tree,
        (64,),  # its middle levels,
        (64,),  # and its last.
        (32, 32),  # A page's root and branch,
        (32,),  # and its leaf.
    ],
}


def listing_of(function):
    command = ["stet", "asm", function, "bench/day.stet", "-v"]
    return subprocess.run(command, check=True, stdout=subprocess.PIPE, text=True).stdout


def pieces_of(listing, function, copy):
    """Yields the heading and instructions of each loop, and of the code outside the loops."""
    section, host, heading, instructions = "", function, None, []
    for line in listing.splitlines() + ["Outside the listing"]:
        if line.startswith((function, "In ", "Outside")) or re.match(r" *\w+\.stet:\d+  ", line):
            # The function may be inlined in others too, which aren't its own code.
            if heading and f", {copy} copy" in section and host == function:
                yield heading, instructions
            heading, instructions = line.strip(), []
            if line.startswith(function):
                section, host = line, function
            elif line.startswith("In "):
                host = line[3:].rstrip(":")
        elif not line.lstrip().startswith("- "):
            instructions.append(line)


def searched_nodes(instructions, comparisons_per_node):
    """Returns the key size of each whole node that's compared by vectors, and then counted."""
    nodes, compared = [], []
    for line in instructions:
        if found := re.search(r"\bv?pcmp[a-z]+([dq]) .*?\b([xyz])mm\d", line):
            compared.append((KEY_BITS[found[1]], VECTOR_BYTES[found[2]]))
        elif re.search(r"\bpopcnt ", line):
            sizes = [size for _, size in compared]
            if sizes == [NODE_BYTES // comparisons_per_node] * comparisons_per_node:
                nodes.append(compared[0][0])
            compared = []
    return tuple(nodes)


def main():
    if platform.machine() != "x86_64":
        with open(os.environ["SKIP_FILE"], "w") as reason:
            reason.write("it only knows the instructions of x86-64")
        return

    problems = []
    for function, expected in PIECES.items():
        listing = listing_of(function)
        for copy, comparisons_per_node in COPIES.items():
            # The compiler may repeat a loop, and the set keeps one of each.
            pieces = {
                (heading, searched_nodes(instructions, comparisons_per_node))
                for heading, instructions in pieces_of(listing, function, copy)
            }
            missing = Counter(expected) - Counter(nodes for _, nodes in pieces)
            for nodes in missing:
                problems.append(f"{function} for {copy} lacks a vector search of nodes {nodes}")

    if problems:
        sys.exit("\n".join(problems + ["See `stet asm FUNCTION bench/day.stet -v`."]))


main()
