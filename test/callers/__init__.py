"""Projects that import the package, as its users' do, and the memories that they save."""

import json
import os
import re
import shutil
import subprocess
import sys
import tempfile
from pathlib import Path

HERE = Path(__file__).resolve().parent
PACKAGE = HERE.parent.parent

# Each is a file WAY.stet.txt, which says how it saves.
WAYS = sorted({path.name.removesuffix(".stet.txt") for path in HERE.glob("*.stet.txt")} - {"main"})

# The confirmations that README.md gives.
MEMORY_SAME = "from_deps/local_transmem/transmem.Memory:same"
SAVED_SAME = "from_deps/local_transmem/transmem.Saved:same"


def tokens(text):
    return [
        {"kind": "number" if any(c.isdigit() for c in piece) else "word", "text": piece}
        for piece in text.split()
    ]


def entry(source, target):
    return {"pair": {"source": tokens(source), "target": tokens(target)}, "context": {}}


def with_formats(entries):
    english, german = {"decimal": ".", "group": ","}, {"decimal": ",", "group": "."}
    return {"formats": {"source": english, "target": german}, "entries": entries}


BUTTON = [entry("Save", "Speichern")]
DOSE = [entry("take 500mg for 3 days", "3 Tage 500mg nehmen")]


def run(folder, *command):
    done = subprocess.run(command, cwd=folder, capture_output=True, text=True)
    if done.returncode != 0:
        sys.exit(f"`{' '.join(map(str, command))}` failed:\n{done.stdout}{done.stderr}")
    return done.stdout


def expect(found, wanted):
    assert found == wanted, f"found {found}, and not {wanted}"


def skip_script(reason):
    print(f"skipped: {reason}")
    if "SKIP_FILE" in os.environ:
        Path(os.environ["SKIP_FILE"]).write_text(reason)
    sys.exit(0)


class Caller:
    """A program that saves memories as WAY.stet.txt does, and was released with that version."""

    def __init__(self, way, version):
        if subprocess.run(["git", "cat-file", "-e", version.commit], cwd=PACKAGE).returncode != 0:
            skip_script(f"this checkout's history lacks {version.name} ({version.commit})")

        self.version = version
        self.temporary = tempfile.TemporaryDirectory()
        top = Path(self.temporary.name)
        run(PACKAGE, "git", "archive", "-o", top / "old.tar", version.commit)
        shutil.unpack_archive(top / "old.tar", top / "old")

        self.folder = top / "caller"
        (self.folder / "src").mkdir(parents=True)
        shutil.copy(PACKAGE / "package.stet", self.folder)
        shutil.copy(HERE / "main.stet.txt", self.folder / "src/main.stet")
        shutil.copy(HERE / f"{way}.stet.txt", self.folder / "src/way.stet")
        if version.needs_named_use:
            self.name_the_uses()

        self.install(top / "old")
        self.release([])

    def name_the_uses(self):
        """Makes the one change that README.md asks for, if the caller has such a line."""
        way = self.folder / "src/way.stet"
        lines = r"\1<bytes.Anywhere> \2\n\1<bytes.InStore> \2"
        way.write_text(re.sub(r"(Project is Bytes) (.*)", lines, way.read_text()))

    def install(self, package):
        run(self.folder, "stet", "add", package, "local/transmem")

    def install_this_checkout(self):
        if not self.version.needs_named_use:
            self.name_the_uses()
        self.install(PACKAGE)

    def release(self, confirmations):
        run(self.folder, "stet", "accept", "src/main.stet", *confirmations)
        run(self.folder, "stet", "build", "src/main.stet", "--dev", "-o", "main")

    def upgrade(self, *confirmations):
        self.install_this_checkout()
        self.release(confirmations)

    def upgrade_as_asked(self):
        """Confirms what Stet asks to have vouched for, and returns that. It gives nothing up."""
        self.install_this_checkout()
        check = subprocess.run(["stet", "check"], cwd=self.folder, capture_output=True, text=True)
        asked = set(re.findall(r"(\S+:same)`", check.stdout + check.stderr))
        self.release(asked)
        return asked

    def save(self, memories):
        run(self.folder, "./main", json.dumps(memories))

    def open(self):
        return json.loads(run(self.folder, "./main"))[0]

    def answers(self):
        """What each saved memory suggests for "take 1,000mg for 5 days"."""
        return json.loads(run(self.folder, "./main"))[1]
