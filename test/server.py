"""Starts and stops the built server, for the scripts beside this file."""
import contextlib
import os
import subprocess

PORT = int(os.environ["PORT"])


@contextlib.contextmanager
def running_server(*options, env=None, log=None):
    """Waits until the server listens. Afterward, it has to shut down cleanly."""
    command = [os.environ["PROGRAM"], "--listen", f"127.0.0.1:{PORT}", *options]
    server = subprocess.Popen(command, env=env, stdout=subprocess.PIPE, stderr=log)
    try:
        assert server.stdout.readline().startswith(b"listening on")
        yield
    finally:
        server.terminate()
        exit_code = server.wait(10)

    assert exit_code == 0
