#!/usr/bin/env -S python3 -B
"""Publishes 5,000 sections of 300 words while four scripts run `status` with no pause."""
import subprocess
import threading
import time
from concurrent.futures import ThreadPoolExecutor

from fixtures import approve, both, command

SECTIONS = 5000
SCRIPTS = 4


def runs_finished_during(once, repeated):
    """Counts the scripts' runs and not seconds, so that a slow machine gives the same answer."""
    done, finished = threading.Event(), []

    def repeat():
        while not done.is_set() and len(finished) < 10 * SCRIPTS:
            subprocess.run(command(repeated), check=True, capture_output=True)
            finished.append(1)

    with ThreadPoolExecutor(SCRIPTS) as pool:
        scripts = []
        try:
            for _ in range(SCRIPTS):
                scripts.append(pool.submit(repeat))
                time.sleep(0.15)  # So their runs overlap.
            start, before = time.monotonic(), len(finished)
            both(once)
            count = len(finished) - before
        finally:
            done.set()
        print(f"{once}: {time.monotonic() - start:.1f} s, beside {count} runs of {repeated}")
        for script in scripts:
            script.result()
    return count


both("init")
for index in range(SECTIONS):
    approve(index, 1, f"Title\n{'word ' * 299}", f"Titre\n{'mot ' * 299}")
both("publish")
approve(0, 2, "New title", "Nouveau titre")

# Each script may finish a run just as the publish starts or ends, and one that it waits for.
assert runs_finished_during("publish", "status") <= 3 * SCRIPTS
assert both("status").startswith("Edition 2 is still current")
