#!/usr/bin/env python3
"""Deletes a tree with everything awkward in it, on a real disk, and checks what has to survive."""
import os
import resource
import subprocess

MIB = 1 << 20


def gently(*arguments):
    command = [os.environ["PROGRAM"], "srv", *arguments]
    done = subprocess.run(command, capture_output=True, timeout=100)
    assert done.returncode == 0 and not done.stderr, done
    return done.stdout


def write(path, contents=b"x"):
    with open(path, "wb") as file:
        file.write(contents)


def nest(name, depth):
    folder = os.open("srv/odd", os.O_RDONLY)
    for _ in range(depth):
        os.mkdir(name, dir_fd=folder)
        inner = os.open(name, os.O_RDONLY, dir_fd=folder)
        os.close(folder)
        folder = inner
    os.close(folder)


os.makedirs("srv/odd/locked")
os.makedirs("srv/live")
shared = os.urandom(3 * MIB)
write("srv/live/shared", shared)
os.link("srv/live/shared", "srv/odd/hard")
os.symlink(os.path.abspath("srv/live"), "srv/odd/to-folder")
os.symlink(os.path.abspath("srv/live/shared"), "srv/odd/to-file")
os.mkfifo("srv/odd/pipe")
for name in [b"\xff\xfe", "\U0010ffff\uf7ff".encode(), b"new\nline", b"\x1b[2J", b"-rf", b"\\", b"n" * 255]:
    os.mkdir(b"srv/odd/" + name)
    write(b"srv/odd/" + name + b"/" + name)
write("srv/odd/locked/huge", shared)
os.chmod("srv/odd/locked/huge", 0o400)
os.chmod("srv/odd/locked", 0o500)
write("srv/odd/sparse", shared)
os.truncate("srv/odd/sparse", 1 << 43)
nest("d", 3000)
nest("w" * 255, 100)

# A tenant's own name can be as odd.
os.mkdir(b"srv/caf\xe9\n")
gently("retire", b"caf\xe9\n")
gently("retire", "odd", "--cool-off", "0s")
gently("run", "--until-idle", "--budget", "5000", "--interval", "1ms", "--step-kib", "1024", "--slow-probe", "1m")
assert len(gently("status").splitlines()) == 3
gently("restore", b"caf\xe9\n")

assert os.listdir("srv/.gently/deleting") == []
assert sorted(os.listdir(b"srv")) == [b".gently", b"caf\xe9\n", b"live"]
with open("srv/live/shared", "rb") as file:
    assert file.read() == shared

# More tenants are due at once than the worker may have open files.
for number in range(100):
    os.makedirs(f"srv/{number}/a/b/c")
    gently("retire", str(number), "--cool-off", "0s")
resource.setrlimit(resource.RLIMIT_NOFILE, (64, 64))
gently("run", "--until-idle", "--interval", "1ms", "--slow-probe", "1m")
assert os.listdir("srv/.gently/deleting") == []
