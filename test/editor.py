"""The built editor on a terminal of its own, for the scripts that type into it."""
import contextlib
import os
import pty
import termios


class Editor:
    """Opens the folder shop at 80 by 24, and waits for the first screen."""

    def __init__(self):
        self.pid, self.terminal = pty.fork()
        if self.pid == 0:
            termios.tcsetwinsize(0, (24, 80))
            os.execv(os.environ["PROGRAM"], ["erd", "shop"])
        self.press("", until="table")

    def press(self, keys, until=""):
        os.write(self.terminal, keys.encode())
        shown = b""
        while until.encode() not in shown:
            shown += os.read(self.terminal, 4096)

    def wait_for_exit(self):
        """Returns the exit code."""
        # Read to the end, since it can't quit while the terminal's buffer is full.
        with contextlib.suppress(OSError):
            while os.read(self.terminal, 4096):
                pass
        return os.waitstatus_to_exitcode(os.waitpid(self.pid, 0)[1])

    def close_terminal(self):
        os.close(self.terminal)
        os.waitpid(self.pid, 0)
