#!/usr/bin/env -S python3 -B
"""Publishes 5,000 sections of 300 words, which one missing term holds back in a single chain."""
import filecmp
import os
import pathlib
import shutil
import subprocess
import time

from fixtures import approve, both, command

SECTIONS = 5000


def timed_publish():
    start = time.monotonic()
    lines = both("publish").splitlines()
    print(f"{time.monotonic() - start:.1f} s: {lines[0]}")
    return lines


def revise(index, number, english, french):
    target = index + 1 if index + 1 < SECTIONS else "term:last"
    texts = f"{english}\n{'word ' * 298}[[{target}]]", f"{french}\n{'été ' * 298}[[{target}]]"
    approve(index, number, *texts, replacing=False)


both("init")
for index in range(SECTIONS):
    revise(index, 1, "Title", "Titre")

lines = timed_publish()
assert lines[0] == "Edition 1 is now live, with 0 sections and 0 terms in both languages."
assert lines[-1].split()[:3] == [str(SECTIONS * 300), str(SECTIONS + 1), "term:last"]

for language in ("en", "fr"):
    subprocess.run(command("save", "term:last", language, "-"), input=b"last", check=True)
both("approve", "term:last", "--en", "1", "--fr", "1")
assert timed_publish()[0] == "Edition 2 is now live, with 5,000 sections and 1 term in both languages."
assert len(os.listdir("guide/live/en")) == SECTIONS + 2
assert sorted(os.listdir("guide/live/en")) == sorted(os.listdir("guide/live/fr"))
assert timed_publish()[0].startswith("Edition 2 is still current")

# Taking the term back takes the whole chain with it, and both answers have to name each section.
chain = [str(index) for index in range(SECTIONS)]
for removal in [("retire", "term:last"), ("withdraw", "term:last", "--en", "1", "--fr", "1")]:
    refused = subprocess.run(command(*removal), capture_output=True, text=True)
    assert (refused.returncode, refused.stdout) == (1, "")
    assert ", ".join(f"{name} would be left out" for name in chain) in refused.stderr
lines = both("retire", "term:last", "--accept-knock-on").splitlines()
assert lines[1:] == [f"{name} will be left out." for name in [*chain, "term:last"]]
assert both("status").splitlines()[-1].split()[:4] == [str(SECTIONS * 300), str(SECTIONS), chain[-1], "revise"]
both("reinstate", "term:last")

# One section goes ahead while all the others have new wording, half of them under the live numbers.
for index in range(SECTIONS):
    revise(index, 1 + index % 2, "New title", "Nouveau titre")
start = time.monotonic()
assert both("publish", "--only", "8") == "Published 8 (en 1 = fr 1) in edition 3.\n"
print(f"{time.monotonic() - start:.1f} s: one section ahead of the rest")
for language in ("en", "fr"):
    names = sorted(os.listdir(f"guide/editions/2/{language}"))
    assert sorted(os.listdir(f"guide/live/{language}")) == names
    _, changed, _ = filecmp.cmpfiles(f"guide/editions/2/{language}", f"guide/live/{language}", names, shallow=False)
    assert changed == ["index.html", "section-7.html", "section-8.html"]

# Recovery looks through the whole of an interrupted edition for what was taken back.
os.remove("guide/live")
os.symlink("editions/2", "guide/live")
for change, outcome in [(("retire", "0"), "Discarded"), (("reinstate", "0"), "Finished")]:
    os.symlink("editions/3", "guide/next")
    both(*change)
    assert both("recover").startswith(outcome)

# With its own pages and the contents cut short, the section still goes out, and they're repaired.
damaged = [f"{language}/{name}" for language in ("en", "fr") for name in ("index.html", "section-8.html")]
intact = [pathlib.Path("guide/live", name).read_bytes() for name in damaged]
for name in damaged:
    os.truncate(f"guide/live/{name}", 100)
assert both("publish", "--only", "8") == "Published 8 (en 1 = fr 1) in edition 4.\n"
assert [pathlib.Path("guide/live", name).read_bytes() for name in damaged] == intact

# A whole staging comes back from a backup while edition 4 waits, and none of it gets into the next.
os.rename("guide/live", "guide/next")
os.symlink("editions/3", "guide/live")
shutil.copytree("guide/editions/2", "guide/editions/staging")
os.makedirs(b"guide/editions/staging/not-utf8-\xff" + b"/deep" * 200)
pathlib.Path("private").mkdir()
pathlib.Path("private/notes").write_text("mine")
os.symlink(os.path.abspath("private"), "guide/editions/staging/en/outside")
start = time.monotonic()
assert both("publish", "--only", "0").splitlines() == [
    "Finished an interrupted publish of edition 4.",
    "Published 0 (en 1 = fr 1) in edition 5.",
]
print(f"{time.monotonic() - start:.1f} s: one section, with an old staging to remove")
for folder in ("", "en", "fr"):
    assert sorted(os.listdir(f"guide/live/{folder}")) == sorted(os.listdir(f"guide/editions/4/{folder}"))
assert os.listdir("private") == ["notes"]
assert both("recover").startswith("No publish was interrupted.")

# However many approvals are lost, the refusal has to name each one.
for index in range(SECTIONS):
    os.remove(f"guide/approvals/section-{index}.json")
refused = subprocess.run(command("publish"), capture_output=True, text=True)
assert (refused.returncode, refused.stdout) == (1, "")
assert ", ".join(f"{index} (en 1 = fr 1)" for index in range(SECTIONS)) in refused.stderr
assert refused.stderr.endswith("`publish --accept-loss`\n")
assert os.readlink("guide/live") == "editions/5"
