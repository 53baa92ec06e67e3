#!/usr/bin/env python3
"""A real serial link or connection that drops loses nothing that had been read from it."""
import os
import pty
import socket
import subprocess
import tty

PROGRAM = os.environ["PROGRAM"]
FIRE, GAS = "ALPHA:1 MILL +FIRE *2E94", "ALPHA:2 MILL +GAS *862E"


def serial_link():
    radio, port = pty.openpty()
    tty.setraw(port)
    return radio, port


def connection():
    radio, port = socket.socketpair()
    port.send(b"?")  # Closing the radio's end with this unread resets the connection.
    return radio.detach(), port.detach()


for link in serial_link, connection:
    log = f"{link.__name__}.log"
    subprocess.run([PROGRAM, "init", log, "hq"], check=True)
    radio, port = link()
    os.write(radio, f"{FIRE}\r{GAS}".encode())
    receive = subprocess.Popen(
        ["timeout", "30", PROGRAM, "receive", log],
        stdin=port, stdout=subprocess.PIPE, stderr=subprocess.STDOUT, text=True,
    )
    assert receive.stdout.readline() == "ALPHA:1 MILL hazard FIRE present: new\n"

    os.close(radio)
    shown, error = receive.stdout.read().splitlines()
    assert shown == "ALPHA:2 MILL hazard GAS present: new"
    assert error.startswith("sitrep: standard input: ") and receive.wait() == 2
    with open(log) as saved:
        assert saved.read() == f"# sitrep log of HQ\n{FIRE}\n{GAS}\n"
