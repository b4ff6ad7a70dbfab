#!/usr/bin/env python3
"""However a renewal command prints, the folder gets all of it, in order."""
import os
import pathlib
import random
import shutil
import subprocess

SHOP = [os.environ["PROGRAM"], "shop"]
REPLY = '{"access_token":"a1","refresh_token":"r1","expires_in":3600}'

# Ways for a shell to copy a file to a stream, which has a number and a path.
WAYS = [
    "cat {file} >&{number}",
    "cat {file} > {path}",
    "cat {file} >> {path}",
    "cat {file} 1<> {path}",
    "cat {file} > {path} & wait",
    "cp {file} {path}",
    "dd if={file} of={path} bs=4093 status=none",
    "cat {file} > {path}; true 3> {path}",
]


def shop(*arguments, given=""):
    return subprocess.run(
        SHOP + list(arguments), input=given, text=True, capture_output=True, timeout=60
    )


def draw_text(chance):
    size = chance.choice([0, 1, 40, 5000, 200_000])
    return bytes(chance.choices(b"abc \n\0\xff", k=size))


def try_command(chance):
    pieces = [(chance.choice([1, 1, 2]), draw_text(chance)) for _ in range(chance.randrange(6))]
    pieces.insert(chance.randint(0, len(pieces)), (1, REPLY.encode()))
    steps = ["read -r token"]
    for index, (number, text) in enumerate(pieces):
        pathlib.Path(f"piece-{index}").write_bytes(text)
        name = "/dev/stdout" if number == 1 else "/dev/stderr"
        path = chance.choice([name, f"/dev/fd/{number}", f"/proc/$$/fd/{number}"])
        steps.append(chance.choice(WAYS).format(file=f"piece-{index}", number=number, path=path))

    script = "\n".join(steps)
    shutil.rmtree("shop", ignore_errors=True)
    shop("setup", "bash", "-c", script).check_returncode()
    shop("sign-in", given='{"refresh_token":"r0"}').check_returncode()
    result = shop("get", "--for", "1m")
    for stream, ending in [(1, "reply"), (2, "log")]:
        [file] = pathlib.Path("shop").glob(f"renewal-*.{ending}")
        printed = b"".join(text for number, text in pieces if number == stream)
        assert file.read_bytes() == printed, f"the {ending} isn't what this printed:\n{script}"
    assert result.stdout == "a1\n", result


for seed in range(100):
    try_command(random.Random(seed))
