#!/usr/bin/env python3
# Times a batch of photographs, and prints a digest of all that it wrote, for comparing two builds:
#
#   stet build bench/photograph.stet -o tmp/photograph && stet build
#   python3 bench/load.py tmp/photograph tmp/main tmp/load
import hashlib
import os
import subprocess
import sys
import time

generator, program, folder = sys.argv[1:]
photos = [("camera", 4000, 3000, budget, 5) for budget in (200, 500)]
photos += [("small", 1024, 768, 20 + 40 * (n // 2) // 9, 5 + n % 2 * 4) for n in range(20)]
photos += [("color", 4000, 3000, budget, 5) for budget in (200, 500)]
totals, digest = {}, hashlib.sha256()


def run(kind, command, source, output, options):
    start = time.monotonic()
    child = subprocess.Popen([program, command, source, output, "--force", *options.split()])
    _, status, usage = os.wait4(child.pid, 0)
    assert status == 0
    seconds, megabytes = totals.get(kind, (0, 0))
    totals[kind] = (seconds + time.monotonic() - start, max(megabytes, usage.ru_maxrss / 1000))
    with open(output, "rb") as file:
        while chunk := file.read(1 << 16):
            digest.update(chunk)


os.makedirs(folder, exist_ok=True)
for seed, (kind, width, height, budget, effort) in enumerate(photos):
    photo, coded, decoded = (f"{folder}/{seed}.{ending}" for ending in ("pnm", "frac", "out"))
    if not os.path.exists(photo):
        with open(photo, "wb") as file:
            numbers = width, height, seed, 3 if kind == "color" else 1
            subprocess.run([generator, *map(str, numbers)], stdout=file, check=True)
    run(f"{kind}, encode at effort {effort}", "encode", photo, coded, f"-b {budget}k -e {effort}")
    for name, options in [("decode", ""), ("decode at scale 3", "--scale 3 --smooth")]:
        run(f"{kind}, {name}", "decode", coded, decoded, options)
        os.remove(decoded)

for kind, (seconds, megabytes) in sorted(totals.items()):
    print(f"{kind:28} {seconds:6.2f} s {megabytes:5.0f} MB")
print(f"{'all':28} {sum(seconds for seconds, _ in totals.values()):6.2f} s {digest.hexdigest()[:16]}")
