#!/usr/bin/env python3
"""Runs the example in README.md, and checks that it prints what's shown there, but for the numbers."""
import os
import re
import subprocess
from pathlib import Path

readme = (Path(__file__).parent.parent / "README.md").read_text()
example = readme[readme.index("```sh") : readme.index("## Using it")]
block = re.compile(r"```sh\n(.*?)```", re.DOTALL)
script = "".join(block.findall(example))
shown = "".join(re.findall(r"^    (.*\n)", block.sub("", example), re.MULTILINE))

Path("oomorder").symlink_to(Path(os.environ["PROGRAM"]).resolve())
environment = {**os.environ, "PATH": f"{Path.cwd()}:{os.environ['PATH']}"}
said = subprocess.run(["sh", "-c", script], env=environment, stdout=subprocess.PIPE, text=True, timeout=120).stdout


def words(text):
    return re.sub(r"-?[\d.]+( [KMG]iB)?", "N", text).split()


assert words(said) == words(shown), said
