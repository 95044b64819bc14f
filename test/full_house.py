#!/usr/bin/env python3
"""Fills the built server to its last connection, under a small memory limit. In each boat, three
players chat until the other two, who never read, are as far behind as a client can get. The server
has to have room for all that: nobody who's chatting is dropped, and no task is stopped."""
import asyncio
import itertools
import os
import socket
import tempfile

from server import PORT, running_server

CHAT = ("say " + "x" * 390 + "\n") * 250  # Three of these overflow an outbox.


async def connect(is_deaf):
    """Returns None if the server is full."""
    client = socket.socket()
    if is_deaf:  # These keep the kernel from holding much of what's unread.
        client.setsockopt(socket.SOL_SOCKET, socket.SO_RCVBUF, 1024)
        client.setsockopt(socket.IPPROTO_TCP, socket.TCP_MAXSEG, 536)
    client.connect(("127.0.0.1", PORT))
    reader, writer = await asyncio.open_connection(sock=client)
    return None if b"server is full" in await reader.readline() else (reader, writer)


async def fill_the_server():
    """Returns the deaf players, and the talkers by name."""
    deaf, talkers = [], {}
    for number in itertools.count():
        is_deaf = number % 5 >= 3
        if not (player := await connect(is_deaf)):
            return deaf, talkers

        reader, writer = player
        writer.write(f"join boat{number // 5} P{number}\n".encode())
        await reader.readuntil(b"empty seats.\n")
        if is_deaf:
            writer.transport.pause_reading()
            writer.write(b"rules\n" * 90)
            deaf.append(player)
        else:
            talkers[f"P{number}"] = player


async def chat(name, reader, writer):
    writer.write(f"{CHAT}say done\n".encode())
    while (line := await reader.readline()) != f"{name} says: done\n".encode():
        assert line, f"{name} was dropped"


async def play():
    deaf, talkers = await fill_the_server()
    assert len(deaf) >= 10, "too few connections were let in"
    await asyncio.gather(*(chat(name, *player) for name, player in talkers.items()))
    for _, writer in [*deaf, *talkers.values()]:
        writer.transport.abort()


with tempfile.TemporaryFile() as log:
    try:
        with running_server(env={**os.environ, "STET_MEMORY": "48M"}, log=log):
            asyncio.run(asyncio.wait_for(play(), 120))
    finally:  # If a player was dropped, the log may say why.
        log.seek(0)
        logged = log.read().decode()
        assert "task stopped" not in logged and "cleanup failed" not in logged, logged[:2000]
