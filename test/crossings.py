#!/usr/bin/env python3
"""Sends Ann's rejoin line to the built server on several connections at once, many times over. Just
one of them must stay open, with her place and her turn, and Bob must never hear that she has gone."""
import itertools
import re
import socket

from server import PORT, running_server

TRIES = 100


class Client:
    def __init__(self):
        self.socket = socket.create_connection(("127.0.0.1", PORT), 30)
        self.socket.setsockopt(socket.IPPROTO_TCP, socket.TCP_NODELAY, 1)
        self.ask("", "for the commands.\n")

    def ask(self, text, ending):
        """Returns what arrives up to the ending, or None if the connection is closed first."""
        heard = b""
        try:
            self.socket.sendall(text.encode())
            while ending.encode() not in heard:
                if not (more := self.socket.recv(65536)):
                    return None
                heard += more
        except ConnectionError:
            return None
        return heard.decode()


def cross(boat, is_at_sea, uses_old):
    old, bob = Client(), Client()
    way_back = re.search(r"rejoin .*\n", old.ask(f"join {boat} Ann\n", "empty seats.\n"))[0]
    bob.ask(f"join {boat} Bob\n", "empty seats.\n")
    if is_at_sea:
        bob.ask("start\n", "on the clock)\n")

    anns = [old, Client()] if uses_old else [old, Client(), Client()]
    for sender in [anns[1], old] if uses_old else anns[1:] * 2:
        sender.ask(way_back, "")

    # A connection that answers this has had its turn at rejoining.
    for ann in anns:
        ann.ask("help\n", "rules, help, quit\n")

    left = [ann for ann in anns if ann.ask("say here\n", "Ann says: here\n")]
    assert len(left) == 1, f"{len(left)} connections are left in {boat}"
    if is_at_sea:
        left[0].ask("pass\nsay passed\n", "Ann says: passed\n")

    heard = bob.ask("say over\n", "Bob says: over\n")
    assert "A bot takes over" not in heard and "Ann swims off." not in heard, heard
    assert ("Ann proposes nothing today." in heard) == is_at_sea, heard
    for client in [bob, *anns]:
        client.socket.close()


with running_server("--seed", "7"):
    for number, how in enumerate([*itertools.product([True, False], repeat=2)] * TRIES):
        cross(f"boat{number}", *how)
