"""What the scripts share: a way to start the built server, and a player on a real socket.
This file has no #! line, so it isn't run as a script itself."""
import contextlib
import os
import socket
import subprocess

PROGRAM, PORT = os.environ["PROGRAM"], int(os.environ["PORT"])


class Player:
    """Joins the table, and reads up to the first line that has `until` in it."""

    def __init__(self, name, until="Type start", line_end="\n"):
        self.socket = socket.create_connection(("127.0.0.1", PORT), timeout=30)
        self.socket.setsockopt(socket.IPPROTO_TCP, socket.TCP_NODELAY, 1)
        self.input = self.socket.makefile()
        self.line_end = line_end
        self.say(name, until)

    def type(self, *lines):
        self.socket.sendall("".join(line + self.line_end for line in lines).encode())

    def read_until(self, *markers):
        """Returns all that comes, up to the end of the first line that has one of the markers."""
        lines = []
        while not lines or not any(marker in lines[-1] for marker in markers):
            lines.append(self.input.readline())
            assert lines[-1], f"the server hung up after: {''.join(lines)}"
        return "".join(lines)

    def say(self, line, marker):
        self.type(line)
        return self.read_until(marker)


@contextlib.contextmanager
def table(words, *options, line_end="\n"):
    """Starts the server with this word list, and yields its process and four seated players.
    They are ann, bo, cy and di, so ann writes to cy first."""
    with open("words.txt", "w") as file:
        file.write("\n".join(words))
    command = [PROGRAM, "--listen", f"127.0.0.1:{PORT}", "--words", "words.txt", *options]
    server = subprocess.Popen(command, stdout=subprocess.PIPE)
    try:
        assert server.stdout.readline().startswith(b"listening")
        yield server, [Player(name, line_end=line_end) for name in ["ann", "bo", "cy", "di"]]
    finally:
        server.kill()
        server.wait()
