"""Fills a workspace directly, which is far quicker than running a command for each revision."""
import hashlib
import json
import os
import subprocess


def command(*words):
    return [os.environ["PROGRAM"], "guide", *words]


def both(*words):
    return subprocess.run(command(*words), check=True, stdout=subprocess.PIPE, text=True).stdout


def save(name, language, number, text):
    os.makedirs(f"guide/drafts/section-{name}", exist_ok=True)
    with open(f"guide/drafts/section-{name}/{language}-{number}.txt", "w", encoding="utf-8") as file:
        file.write(text)


def approve(name, number, english, french, replacing=True):
    """Saves the two revisions, and adds their pair, by default in place of any with the same number."""
    save(name, "en", number, english)
    save(name, "fr", number, french)
    checked = f"{name} {number} {number} {len(english.encode())}\n{english}{french}"
    approval = {
        "english": {"revision": number, "text": english},
        "french": {"revision": number, "text": french},
        "checksum": hashlib.sha256(checked.encode()).hexdigest(),
    }
    path = f"guide/approvals/section-{name}.json"
    earlier = []
    if os.path.exists(path):
        with open(path) as file:
            earlier = json.load(file)["approvals"]
    if replacing:
        earlier = [it for it in earlier if it["english"]["revision"] != number]
    with open(path, "w") as file:
        json.dump({"approvals": [*earlier, approval]}, file)
