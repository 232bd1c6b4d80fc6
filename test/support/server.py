"""Starts the built server and talks to it."""
import contextlib
import socket
import subprocess
import time


class Server:
    def __init__(self, process, port):
        self.process = process
        self.port = port
        self.site = socket.socket(socket.AF_INET, socket.SOCK_DGRAM)

    def send(self, datagram):
        self.site.sendto(datagram, ("127.0.0.1", self.port))

    def ask(self, command):
        with socket.create_connection(("127.0.0.1", self.port), timeout=600) as connection:
            connection.sendall(f"{command}\n".encode())
            return connection.makefile(encoding="utf-8").read()

    def wait_for_events(self, count):
        deadline = time.monotonic() + 60
        while not (status := self.ask("status")).startswith(f"events kept: {count} "):
            assert time.monotonic() < deadline, f"expected {count} events:\n{status}"
            time.sleep(0.002)


@contextlib.contextmanager
def running(program, port, data):
    """Uses one port number for both UDP and TCP, and counts a visit at once."""
    options = ["--events", f"127.0.0.1:{port}", "--reports", str(port), "--data", data]
    process = subprocess.Popen([program, *options, "--quiet", "0s"], stdout=subprocess.PIPE)
    try:
        assert process.stdout.readline().startswith(b"reports on"), "the server didn't start"
        yield Server(process, port)
    finally:
        process.kill()
        process.wait()
