"""Runs the built program, and looks at what it did."""
import subprocess
from pathlib import Path


def start(arguments, **options):
    """Bash reads the arguments, so they may have redirections. The options are Popen's."""
    command = ["bash", "-c", f'exec "$PROGRAM" {arguments}']
    return subprocess.Popen(command, stdout=subprocess.PIPE, stderr=subprocess.PIPE, **options)


def finish(process, exit_code=0, timeout=None):
    """Checks the exit code, and returns it with the bytes of `stdout` and the text of `stderr`."""
    try:
        stdout, stderr = process.communicate(timeout=timeout)
    finally:
        process.kill()
    ran = subprocess.CompletedProcess(process.args, process.returncode, stdout, stderr.decode())
    assert ran.returncode == exit_code, (ran.args, ran.returncode, ran.stderr)
    return ran


def run(arguments, exit_code=0, timeout=None, **options):
    return finish(start(arguments, **options), exit_code, timeout)


def printed(arguments):
    """Returns the file that the command writes when its output is standard output."""
    return run(f"{arguments} -o /dev/stdout").stdout


def read(path):
    with open(path, "rb") as file:
        return file.read()


def all_files(*folders):
    """Returns every name below the folders, with its contents if it leads to a regular file."""
    paths = [path for folder in folders for path in Path(folder).rglob("*")]
    return {path: path.is_file() and read(path) for path in paths}


def expect_refusal(arguments, message):
    """A command that's refused has to say why, leave every file as it was, and make none."""
    before = all_files(".")
    ran = run(arguments, exit_code=2, timeout=60)
    assert message in ran.stderr and ran.stdout == b"", ran
    assert all_files(".") == before, arguments


def expect_share(share, pattern):
    """The pattern has to pack with a repeat, to at most that share of its plain size, and unpack
    exactly. Returns the packed file."""
    plain = printed(f"pack {pattern} --plain")
    run(f"pack {pattern} -o repeat.dbp")
    packed = read("repeat.dbp")
    assert plain[:4] == b"DBP1" and packed[:4] == b"DBP2"
    assert len(packed) <= share * len(plain), (len(packed), len(plain))
    assert printed("unpack repeat.dbp") == read(pattern)
    return packed
