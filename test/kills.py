#!/usr/bin/env -S python3 -B
"""Kills real publishes at each stage, while a reader keeps checking what's behind the link."""
import os
import re
import subprocess
import threading
from concurrent.futures import ThreadPoolExecutor

from fixtures import approve, both, command

SECTIONS = 40


def revise(version):
    for index in range(SECTIONS):
        body = f"v{version}v [[{(index + 1) % SECTIONS}]]"
        approve(index, version, f"Section\n{body}", f"Article\n{body}")


def live_version():
    """Follows the link once, and checks that all that's there is of one version."""
    edition = "guide/" + os.readlink("guide/live")
    versions = set()
    for language in ("en", "fr"):
        for index in range(SECTIONS):
            with open(f"{edition}/{language}/section-{index}.html", encoding="utf-8") as file:
                page = file.read()
            assert page.endswith("</html>\n")
            versions.add(int(re.search(r"v(\d+)v", page)[1]))
    assert len(versions) == 1, versions
    return versions.pop()


def keep_reading(done):
    seen = 0
    while not done.is_set():
        version = live_version()
        assert version >= seen
        seen = version


def kill_publish_when(path):
    process = subprocess.Popen(command("publish"), stdout=subprocess.DEVNULL)
    while process.poll() is None and not os.path.lexists(path):
        pass
    process.kill()
    assert process.wait() in (0, -9)


def kill_and_recover(version):
    revise(version)
    stages = ["editions/staging", "editions/staging/fr/index.html", "next", f"editions/{version}"]
    kill_publish_when("guide/" + stages[version % len(stages)])
    was_whole = os.path.exists(f"guide/editions/{version}")
    print(both("recover").splitlines()[0])
    assert live_version() == (version if was_whole else version - 1)
    assert not os.path.lexists("guide/next") and not os.path.exists("guide/editions/staging")
    both("publish")
    assert live_version() == version


both("init")
revise(1)
both("publish")
done = threading.Event()
with ThreadPoolExecutor() as pool:
    reader = pool.submit(keep_reading, done)
    try:
        for version in range(2, 14):
            kill_and_recover(version)
    finally:
        done.set()
    reader.result()
