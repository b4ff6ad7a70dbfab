#!/usr/bin/env python3
"""Kills helpers at random while others renew, and times a login with ten years of history."""
import concurrent.futures
import json
import os
import random
import subprocess
import time

SHOP = [os.environ["PROGRAM"], "shop"]


def shop(*arguments, given=""):
    return subprocess.run(
        SHOP + list(arguments), input=given, text=True, capture_output=True, check=True, timeout=60
    ).stdout


def start_afresh():
    helpers = os.path.join(os.path.dirname(os.path.abspath(__file__)), "helpers.sh")
    subprocess.run(["sh", "-ec", '. "$0"; start_afresh 3600', helpers], check=True)


def expect_unbroken_chain(at_least):
    spent = open("spent").read().split()
    assert spent == [f"renewal-{number}" for number in range(len(spent))], spent
    assert len(spent) >= at_least, spent


def script(seed):
    chance = random.Random(seed)
    for _ in range(25):
        shop("rejected", given=shop("get", "--for", "1m"))
        victim = subprocess.Popen(SHOP + ["get", "--for", "1m"], stdout=subprocess.DEVNULL)
        time.sleep(chance.uniform(0, 0.03))
        victim.send_signal(chance.choice([2, 9, 15]))
        victim.wait()


start_afresh()
with concurrent.futures.ThreadPoolExecutor(4) as pool:
    list(pool.map(script, range(4)))
shop("get", "--for", "1m")
expect_unbroken_chain(at_least=25)

start_afresh()
saved = json.load(open("shop/login.json"))
saved["login"]["spent"] = [f"{number:032x}" for number in range(10 * 365 * 24)]
json.dump(saved, open("shop/login.json", "w"))
started = time.monotonic()
shop("rejected", given="access-0")
assert shop("get", "--for", "1m") == "access-1\n"
print(f"a complaint and a renewal with ten years of history: {time.monotonic() - started:.2f}s")
assert len(json.load(open("shop/login.json"))["login"]["spent"]) == 10 * 365 * 24 + 1
expect_unbroken_chain(at_least=1)

started = time.monotonic()
assert shop("sign-out") == "signed out\n"
print(f"a sign-out with ten years of history: {time.monotonic() - started:.2f}s")
assert len(json.load(open("shop/login.json"))["login"]["spent"]) == 10 * 365 * 24 + 1
