"""A helper that writes a Go package, and runs Go or the built program, $PROGRAM, on it."""
import dataclasses
import os
import pathlib
import resource
import subprocess
import tempfile


class Package:
    """A module of one package, in a new folder. `files` has each one's text, by its name."""

    def __init__(self, files, version="1.24"):
        self.folder = pathlib.Path(tempfile.mkdtemp(dir=".")).resolve()
        for name, text in (files | {"go.mod": f"module sample\ngo {version}\n"}).items():
            (self.folder / name).write_text(text)

    def read(self, name):
        return (self.folder / name).read_text()

    def go(self, *arguments, may_fail=False, **variables):
        """Runs Go in the folder, with some more variables in its environment."""
        run = subprocess.run(["go", *arguments], cwd=self.folder, env=os.environ | variables,
                             capture_output=True, text=True)
        assert may_fail or run.returncode == 0, run.stderr
        return run

    def output(self, tags=""):
        """Builds and runs it, and returns the lines that its print and println calls write."""
        self.go("build", "-buildvcs=false", "-tags", tags, "-o", "run")
        return subprocess.run([self.folder / "run"], check=True, capture_output=True, text=True).stderr.splitlines()

    def expand(self, names, options=()):
        """Expands some wrappers, and saves the changes."""
        start = resource.getrusage(resource.RUSAGE_CHILDREN).ru_utime
        run = subprocess.run([os.environ["PROGRAM"], "--write", *options, self.folder, *names],
                             capture_output=True, text=True)
        assert run.returncode == 0, run.stderr
        return Result(self, run.stderr, resource.getrusage(resource.RUSAGE_CHILDREN).ru_utime - start)


@dataclasses.dataclass
class Result:
    package: Package
    report: str
    seconds: float  # of processor time

    @property
    def reasons(self):
        """The reason for each call that was left."""
        return [line.split(": ", 2)[2] for line in self.report.splitlines() if ": left a call to " in line]
