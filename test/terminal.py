"""Runs the built program, $PROGRAM, on a pseudo-terminal."""
import fcntl
import os
import pty
import select
import struct
import subprocess
import termios


class Terminal:
    def __init__(self, *arguments):
        self.keyboard, screen = pty.openpty()
        fcntl.ioctl(screen, termios.TIOCSWINSZ, struct.pack("4H", 24, 100, 0, 0))
        command = [os.environ["PROGRAM"], *arguments]
        self.program = subprocess.Popen(command, stdin=screen, stdout=screen)
        os.close(screen)

    def read(self):
        if not select.select([self.keyboard], [], [], 60)[0]:
            self.program.kill()
            raise TimeoutError("the program has drawn nothing new for a minute")
        try:
            return os.read(self.keyboard, 65536)
        except OSError:
            return b""  # On Linux, this is how a read says that the program has closed the terminal.

    def press(self, keys, expected):
        """Types the keys, and waits until the text is drawn. Ctrl-L has it all drawn afresh."""
        os.write(self.keyboard, (keys + "\x0c" if keys else "").encode())
        drawn = b""
        while expected.encode() not in drawn:
            more = self.read()
            assert more, f"it ended without showing {expected!r}"
            drawn += more

    def finish(self, keys=""):
        """Types the keys, and returns the program's exit code."""
        os.write(self.keyboard, keys.encode())
        while self.read():
            pass
        return self.program.wait()
