#!/usr/bin/env python3
"""Checks that the built program, $PROGRAM, never writes over its input.

Each command is given its input in every way, and its output in every way. It has to refuse when
they're one file, and to work when they're two.
"""
import itertools
import os
import socket
import subprocess
from pathlib import Path

PROGRAM = os.environ["PROGRAM"]
SHOW = b"abcbcdcdeeeezzz"
PACK = ["pack", "--bulbs", "3"]

# A way is the operand, how the standard stream is opened if it is, and what's already been read.
INPUTS = [
    ("{}", None, b""),
    ("-", "rb", b""),
    ("-", "r+b", b""),
    ("-", "rb", b"a header that a script has read"),
    ("/dev/stdin", "rb", b""),
]
OUTPUTS = [
    ("{}", None),
    ("{}.link", None),
    ("{}.hard", None),
    ("-", "ab"),
    ("-", "r+b"),
    ("/dev/stdout", "ab"),
]


def piped(command, given):
    return subprocess.run([PROGRAM, *command], input=given, capture_output=True, check=True).stdout


def make_file(name, contents):
    for each in [name, f"{name}.link", f"{name}.hard"]:
        Path(each).unlink(missing_ok=True)
    Path(name).write_bytes(contents)
    os.symlink(name, f"{name}.link")
    os.link(name, f"{name}.hard")


def check(command, given, expected, way_in, way_out, target):
    (source, in_mode, header), (sink, out_mode) = way_in, way_out
    make_file("input", header + given)
    make_file("other", b"")
    operands = [source.format("input")] + ([] if command == ["info"] else [sink.format(target)])
    with (
        open("input" if in_mode else os.devnull, in_mode or "rb", buffering=0) as stdin,
        open(target if out_mode else os.devnull, out_mode or "wb") as stdout,
    ):
        stdin.read(len(header))
        ran = subprocess.run(
            [PROGRAM, *command, *operands], stdin=stdin, stdout=stdout, stderr=subprocess.PIPE
        )

    case = (command, way_in, way_out, target, ran.returncode, ran.stderr)
    assert Path("input").read_bytes() == header + given, case
    if target == "input":
        assert ran.returncode == 2 and b"would replace the input" in ran.stderr, case
    else:
        written = Path(target if out_mode else sink.format(target)).read_bytes()
        assert ran.returncode == 0 and written == expected, case


packed = piped([*PACK, "-", "-"], SHOW)
for way_in, way_out, target in itertools.product(INPUTS, OUTPUTS, ["input", "other"]):
    check(PACK, SHOW, packed, way_in, way_out, target)
    check(["play"], packed, SHOW, way_in, way_out, target)
    if way_out[0] == "-":
        check(["info"], packed, piped(["info", "-"], packed), way_in, way_out, target)

# One socket or terminal can be both streams, and writing to it loses nothing.
ours, theirs = socket.socketpair()
ours.sendall(packed)
ours.shutdown(socket.SHUT_WR)
subprocess.run([PROGRAM, "play", "-", "-"], stdin=theirs, stdout=theirs, check=True)
theirs.close()
assert ours.makefile("rb").read() == SHOW
