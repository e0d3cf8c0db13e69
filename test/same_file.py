#!/usr/bin/env python3
# Checks that $PROGRAM never writes to its own input, however the two are named, with or without
# --force, and that it takes no other file for its input.
import itertools
import os
import socket
import subprocess
import tempfile
from pathlib import Path

names = ["{}", "./{}", "{}.soft", "{}.hard"]
inputs = names + ["- < {}", "- <> {}", "/dev/stdin < {}"]
outputs = names + ["- >> {}", "- 1<> {}", "/dev/stdout >> {}"]
refusal = "fractal: {}: the output would replace the input, which not even --force allows\n"


def through_socket(command, data):
    """A socket, like a terminal, can be both standard input and output with no harm done."""
    ours, theirs = socket.socketpair()
    with ours:
        with theirs:
            ours.sendall(data)
            ours.shutdown(socket.SHUT_WR)
            line = f'"$PROGRAM" {command} - -'
            subprocess.run(line, shell=True, stdin=theirs, stdout=theirs, check=True)
        return ours.makefile("rb").read()


def expect(line, data, code, message, written):
    """Runs it where file a has the data, which has to stay, and b is empty until it's written."""
    with tempfile.TemporaryDirectory() as folder:
        a, b = Path(folder, "a"), Path(folder, "b")
        for file, contents in [(a, data), (b, b"")]:
            file.write_bytes(contents)
            os.symlink(file, f"{file}.soft")
        os.link(a, f"{a}.hard")
        ended = subprocess.run(line, shell=True, cwd=folder, stderr=subprocess.PIPE, text=True)
        found = ended.returncode, ended.stderr, a.read_bytes(), b.read_bytes()
        assert found == (code, message, data, written), (line, found)


def check(command, data):
    made = through_socket(command, data)
    for force, source, out in itertools.product(["", "--force"], inputs, outputs):
        line = f'"$PROGRAM" {command} {force} {source} {out}'
        name = out.format("a").split()[0]
        expect(line.format("a", "a"), data, 2, refusal.format(name), b"")
        if out != "{}.hard":  # Only a has a hard link.
            expect(line.format("a", "b"), data, 0, "", made)
    return made


check("decode", check("encode --budget 99", b"P2 4 1 255 0 50 100 150\n"))
