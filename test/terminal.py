"""Runs the built program, PROGRAM, on a terminal of its own. The other scripts import this."""
import os
import pty
import select
import signal
import termios
import threading

RIGHT, DOWN, TAB, SHIFT_TAB = b"\x1b[C", b"\x1b[B", b"\t", b"\x1b[Z"
DECODE, EXPLAIN, QUIT, CHECK = b"\x04", b"\x05", b"\x11", b"\x12"  # Ctrl-D, E, Q and R


class Terminal:
    def __init__(self, *arguments, columns=80, patience=60):
        """`patience` is how many seconds the program may be silent while it's being read."""
        self.arguments, self.patience, self.output = arguments, patience, b""
        program = os.environ["PROGRAM"]
        self.child, self.descriptor = pty.fork()
        if self.child == 0:
            termios.tcsetwinsize(0, (24, columns))
            os.execv(program, [program, *arguments])

    def read(self):
        """Adds what the program writes next to `output`. Returns False once it has ended."""
        if not select.select([self.descriptor], [], [], self.patience)[0]:
            os.kill(self.child, signal.SIGKILL)
            raise AssertionError(f"it hung with {self.arguments}")

        try:
            more = os.read(self.descriptor, 65536)
        except OSError:  # Linux says this way that the program has ended.
            return False

        self.output += more
        return bool(more)

    def shows(self, text):
        """Reads until the program writes `text`. Returns False if it ends first."""
        start = len(self.output)
        while text not in self.output[start:]:
            if not self.read():
                return False

        return True

    def wait_for(self, text):
        assert self.shows(text), f"it ended without showing {text}: {self.output[-500:]}"

    def press(self, keys):
        """Types in the background, since the program takes no more keys while nobody reads it."""
        threading.Thread(target=os.write, args=(self.descriptor, keys)).start()

    def close(self):
        """Closes the terminal, even under a running program, and returns its exit code."""
        os.close(self.descriptor)
        return os.waitstatus_to_exitcode(os.waitpid(self.child, 0)[1])

    def wait_for_exit(self):
        while self.read():
            pass

        return self.close()
