# Writes the files for the built program, $PROGRAM, and runs it, for the scripts in this folder.
import contextlib
import os
import subprocess

MIB = 1 << 20
MOST = 2**32 - 1
LONG_IDS = range(MOST - 127, MOST + 1)
QUICKLY_PACED = ["--pace", "--period", "1us"]
TERMINAL_FIELDS = ["assured", "maximum", "weight", "buffer", "deadline"]


def by_long_id(values):
    return dict(zip(LONG_IDS, values))


def grants_in(line):
    """Returns the units that a frame's line of output grants, in order."""
    return [int(grant.split(":")[1]) for grant in line.split()[1].split(",")]


def write_config(capacity, terminals, ranging=None):
    """Writes pon.conf. `terminals` maps each id to its TERMINAL_FIELDS, whose last two may be left
    out or None. `ranging` is (window, interval)."""
    with open("pon.conf", "w") as config:
        print("capacity", capacity, file=config)
        if ranging:
            print("ranging %d every %d" % ranging, file=config)
        for id, terminal in terminals.items():
            fields = [f"{name} {n}" for name, n in zip(TERMINAL_FIELDS, terminal) if n is not None]
            print("terminal", id, *fields, file=config)


def write_frames(*parts):
    with open("frames", "wb") as file:
        file.writelines(parts)


def recording(frames, header=b"", mode="rb"):
    """Writes the file `frames`, and returns it open, with its header already read."""
    write_frames(header, frames)
    file = open("frames", mode, buffering=0)
    file.read(len(header))
    return file


def start(options=(), config="pon.conf", cores=None, under=(), **popen):
    """Starts the program, `under` another command if one is given. Its three streams are pipes,
    unless `popen` says otherwise."""
    pipes = dict.fromkeys(["stdin", "stdout", "stderr"], subprocess.PIPE)
    env = {**os.environ, "STET_CORES": str(cores)} if cores else None
    command = [*under, os.environ["PROGRAM"], *options, config]
    return subprocess.Popen(command, env=env, **{**pipes, **popen})


def finish(process, input=None):
    """Returns the exit code, the output and the message. A stream that isn't a pipe gives ""."""
    output, message = process.communicate(input)
    return process.returncode, (output or b"").decode(), (message or b"").decode()


def from_pipe(frames, options=(), **how):
    return finish(start(options, **how), frames)


def from_file(frames, options=(), header=b"", **how):
    with recording(frames, header) as file:
        return finish(start(options, stdin=file, **how))


@contextlib.contextmanager
def open_as(source, path):
    """Opens a file as a "file" or a "pipe", without taking it into Python's memory."""
    with open(path, "rb") as file:
        if source == "file":
            yield file
        else:
            with subprocess.Popen("cat", stdin=file, stdout=subprocess.PIPE) as cat:
                yield cat.stdout


def run_measured(stdin, options=(), **how):
    """Returns what `finish` would, and the peak memory in bytes."""
    with open("grants", "w+") as grants, open("errors", "w+") as errors:
        process = start(options, stdin=stdin, stdout=grants, stderr=errors, **how)
        _, status, usage = os.wait4(process.pid, 0)
        grants.seek(0)
        errors.seek(0)
        result = os.waitstatus_to_exitcode(status), grants.read(), errors.read()
        return result, usage.ru_maxrss * 1024
