#!/usr/bin/env python3
# Checks which real outputs need --force: a regular file with anything in it, by any name, and no
# other kind.
import os
import subprocess
import tempfile
from pathlib import Path


def run(line, data):
    """Returns how it ended, and what each regular file then holds."""
    with tempfile.TemporaryDirectory() as name:
        folder = Path(name)
        for file, contents in [("input", data), ("full", b"\0"), ("empty", b"")]:
            (folder / file).write_bytes(contents)
        for target in ["full", "to_full", "empty", "new", "pipe"]:
            os.symlink(target, folder / f"to_{target}")
        os.mkfifo(folder / "pipe")
        os.mkdir(folder / "below")
        ended = subprocess.run(line, shell=True, cwd=folder, capture_output=True, timeout=60)
        files = [each for each in folder.iterdir() if each.is_file() and not each.is_symlink()]
        held = {each.name: each.read_bytes() for each in files}
        return ended.returncode, ended.stderr.decode(), held


def check(command, data):
    def expect(arguments, code=0, message="", **changed):
        found = run(f'"$PROGRAM" {command} {arguments}', data)
        held = {"input": data, "full": b"\0", "empty": b"", **changed}
        assert found == (code, message, held), (command, arguments, found)

    made = run(f'"$PROGRAM" {command} input new', data)[2]["new"]
    for out in ["full", "below/../full", "to_full", "to_to_full", "/dev/stdout >> full"]:
        refusal = f"fractal: {out.split()[0]}: it already exists; to replace it, pass --force\n"

        # Nothing writes to the pipe, so the refusal has to come before it's read.
        for source in ["input", "- < input", "pipe"]:
            expect(f"{source} {out}", 2, refusal)

    for out in ["full", "to_full", "to_to_full"]:
        expect(f"--force input {out}", full=made)

    expect("input - >> full", full=b"\0" + made)
    expect("input /dev/null")
    for link in ["", "to_"]:
        expect(f"input {link}empty", empty=made)
        expect(f"input {link}new", new=made)
        expect(f"input {link}pipe & cat pipe > new; wait $!", new=made)
    return made


check("decode", check("encode --budget 99", b"P2 4 1 255 0 50 100 150\n"))
