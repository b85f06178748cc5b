#!/usr/bin/env python3
"""Tries the built server, for what a simulation can't show: real sockets, files and speed."""
import http.client
import os
import subprocess


def start():
    server = subprocess.Popen([os.environ["PROGRAM"]], stdout=subprocess.PIPE)
    assert server.stdout.readline(), "the server didn't start"
    return server


def call(method, path, body=None, headers={}):
    connection = http.client.HTTPConnection("127.0.0.1", int(os.environ["PORT"]), timeout=120)
    connection.request(method, path, body, headers)
    reply = connection.getresponse()
    return reply, reply.read()


def main():
    server = start()
    try:
        assert call("GET", "/reviews")[0].status == 401
        server.terminate()
        assert server.wait(15) == 0, "the server didn't stop cleanly"
    finally:
        server.kill()


main()
