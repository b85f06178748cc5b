"""Starts and kills the built server, whose path is in PROGRAM. It keeps its data in the current folder."""
import contextlib
import os
import subprocess


@contextlib.contextmanager
def server_process(memory=None, stderr=None):
    """Yields the process, which may yet refuse to start, and kills it at the end of the block."""
    limit = {"STET_MEMORY": memory} if memory else {}
    with subprocess.Popen([os.environ["PROGRAM"]], env={**os.environ, **limit},
                          stdout=subprocess.PIPE, stderr=stderr, text=True) as server:
        try:
            yield server
        finally:
            server.kill()


def has_started(server):
    """Waits until the server says that it's listening, or exits."""
    return bool(server.stdout.readline())


@contextlib.contextmanager
def running_server(memory=None):
    """Like `server_process`, but the block begins once the server is listening."""
    with server_process(memory) as server:
        assert has_started(server), "the server didn't start"
        yield server
