#!/usr/bin/env python3
"""Runs README.md's example with the built program, $PROGRAM. Each `sh` block has to print the `text`
block that follows it, if there is one. The relay is down until the last block."""
import os
import pathlib
import re
import socketserver
import subprocess
import threading


class Relay(socketserver.StreamRequestHandler):
    timeout = 60

    def handle(self):
        self.wfile.write(b"220 relay\r\n")
        for line in self.rfile:
            if line == b"DATA\r\n":
                self.wfile.write(b"354 go ahead\r\n")
                while self.rfile.readline() not in (b".\r\n", b""):
                    pass
            self.wfile.write(b"250 ok\r\n")


def expect_as_shown(commands, shown):
    commands = commands.replace("localhost:2525", f"localhost:{port}")
    run = subprocess.run(
        ["sh", "-c", f'notices() {{ "$PROGRAM" "$@"; }}\n{commands}'], capture_output=True, encoding="utf-8")
    assert run.stdout == shown and not run.stderr, run


port = int(os.environ["PORT"])
readme = (pathlib.Path(__file__).parent.parent / "README.md").read_text(encoding="utf-8")
*without_relay, with_relay = re.findall(r"```sh\n(.*?)```\n(?:```text\n(.*?)```)?", readme, re.DOTALL)
for step in without_relay:
    expect_as_shown(*step)

with socketserver.TCPServer(("127.0.0.1", port), Relay) as server:
    threading.Thread(target=server.serve_forever, daemon=True).start()
    expect_as_shown(*with_relay)
    server.shutdown()

assert "Dear Bo Diaz," in pathlib.Path("letters.txt").read_text(encoding="utf-8")
