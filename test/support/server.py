"""Starts the built server, whose path is in PROGRAM."""
import os
import subprocess


def start():
    server = subprocess.Popen([os.environ["PROGRAM"]], stdout=subprocess.PIPE)
    assert server.stdout.readline(), "the server didn't start"
    return server
