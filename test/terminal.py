"""Runs the built program, PROGRAM, on a pseudo-terminal of its own."""
import fcntl
import os
import pty
import re
import select
import struct
import subprocess
import termios

ESCAPE_SEQUENCE = re.compile(rb"\x1b\[[0-9;?]*[a-zA-Z]")
ESCAPE = "\x1b[27u"  # A lone Esc would be read as Alt with the key after it.
CLEAR_LINE = "\x15"  # Ctrl-U
REDRAW = "\x0c"  # Ctrl-L


class Wizard:
    def __init__(self, *arguments):
        self.terminal, inner = pty.openpty()
        fcntl.ioctl(inner, termios.TIOCSWINSZ, struct.pack("HHHH", 24, 80, 0, 0))
        self.process = subprocess.Popen(
            [os.environ["PROGRAM"], *arguments],
            stdin=inner, stdout=inner, stderr=inner,
            env={**os.environ, "TERM": "xterm"}, start_new_session=True,
        )
        os.close(inner)
        self.wait_for("Tool Tip Wizard")

    def __enter__(self):
        return self

    def __exit__(self, *_):
        self.process.kill()
        self.process.wait()
        os.close(self.terminal)

    def read(self):
        """Returns the next output, which is empty once the program has ended."""
        if not select.select([self.terminal], [], [], 30)[0]:
            raise TimeoutError
        try:
            return os.read(self.terminal, 1 << 16)
        except OSError:
            return b""

    def wait_for(self, text):
        """Reads until the text is drawn. Spaces don't count, since the cursor may skip them."""
        output = b""
        while text.encode().replace(b" ", b"") not in ESCAPE_SEQUENCE.sub(b"", output).replace(b" ", b""):
            try:
                more = self.read()
            except TimeoutError:
                more = b""
            assert more, f"it didn't show {text!r}, but {output.decode(errors='replace')}"
            output += more

    def press(self, keys, expected):
        # Otherwise only the cells that changed would be sent.
        os.write(self.terminal, (keys + REDRAW).encode())
        self.wait_for(expected)

    def quit(self):
        os.write(self.terminal, b"q")
        while self.read():
            pass
        assert self.process.wait(30) == 0
