"""A real terminal for the scripts in this folder to run the built program on."""
import fcntl
import os
import pty
import select
import struct
import subprocess
import termios

PROGRAM = os.environ["PROGRAM"]
TIME_LIMIT = 30


class Terminal:
    """`device` is the program's end, and `keyboard` is where keys go in and output comes out."""

    def __init__(self, size=(24, 80)):
        self.keyboard, self.device = pty.openpty()
        fcntl.ioctl(self.device, termios.TIOCSWINSZ, struct.pack("4H", *size, 0, 0))

    def start(self, command, **options):
        """Starts a command with this as its controlling terminal. The options are Popen's."""
        return subprocess.Popen(
            command,
            stdin=self.device,
            stdout=self.device,
            start_new_session=True,
            preexec_fn=lambda: fcntl.ioctl(0, termios.TIOCSCTTY, 0),
            **options,
        )

    def press(self, keys):
        with open(os.dup(self.keyboard), "wb") as keyboard:
            keyboard.write(keys.encode())

    def paste(self, text):
        self.press(f"\x1b[200~{text}\x1b[201~")

    def read_until(self, text, chunk_size=65536):
        """Returns the output up to `text`, or to the end if that's None."""
        output = b""
        while text is None or text.encode() not in output:
            is_ready = select.select([self.keyboard], [], [], TIME_LIMIT)[0]
            assert is_ready, f"no {text or 'end'} in {output[-2000:]}"
            try:
                chunk = os.read(self.keyboard, chunk_size)
            except OSError:  # On Linux, this is how a read says that the program has ended.
                chunk = b""
            if not chunk:
                assert text is None, f"it ended before {text}: {output[-2000:]}"
                break
            output += chunk
        return output

    def release_device(self):
        """Leaves the device to the program, so that the output ends when the program does."""
        if self.device is not None:
            os.close(self.device)
            self.device = None

    def close(self):
        self.release_device()
        os.close(self.keyboard)
