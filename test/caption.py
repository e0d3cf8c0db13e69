#!/usr/bin/env python3
# Gives $PROGRAM captions as real arguments, which can be any bytes, and can look like options.
import os
import subprocess
from pathlib import Path


def run(*arguments):
    return subprocess.run([os.environ["PROGRAM"], *arguments], capture_output=True)


Path("sea.pgm").write_bytes(b"P5 2 2 255 AAAA")
files = ["sea.pgm", "sea.frac", "--budget", "1k"]

for caption in [b"Malec\xf3n", b"a\xc3", b"\xed\xa0\x80", b"a\r", b"\xc2\x80", b"a" * 100_000]:
    ended = run("encode", *files, "--caption", caption)
    assert ended.returncode == 2 and b"--caption" in ended.stderr, ended
    assert not Path("sea.frac").exists()

# The runtime uses U+10FEF1 to stand for a byte that isn't UTF-8, but it's a character too.
for caption in [" El Malecón ", "\U0010fef1" * 50, "-", "--", "-h", "--gray", "=", "sea.pgm"]:
    for arguments in [["--caption", caption, *files], [*files, f"--caption={caption}"]]:
        ended = run("encode", *(argument.encode() for argument in arguments))
        assert ended.returncode == 0, ended
        ended = run("decode", "sea.frac", "-")
        assert ended.stdout == f"P5\n# {caption}\n2 2\n255\nAAAA".encode(), ended
        Path("sea.frac").unlink()
