"""Slow links, and services for the transfers that fill them."""
import asyncio

from support.world import connect, listen, loop


def slow_link(port, bytes_per_second):
    """Returns a port that leads to this one, at that speed in each direction."""
    async def carry_slowly(reader, writer):
        due = 0
        while data := await reader.read(1 << 14):
            due = max(due, loop.time() - 0.1) + len(data) / bytes_per_second  # A late wake is made up.
            await asyncio.sleep(due - loop.time())
            writer.write(data)

    async def serve(reader, writer):
        far_reader, far_writer = await asyncio.open_connection("127.0.0.1", port)
        await asyncio.gather(carry_slowly(reader, far_writer), carry_slowly(far_reader, writer))

    return listen(serve)


def sending_service(content):
    async def serve(reader, writer):
        await reader.readexactly(1)  # The keeper's tests send nothing, and get nothing.
        writer.write(content)
        await writer.drain()

    return listen(serve)


def taking_service(content):
    async def serve(reader, writer):
        if await reader.readexactly(len(content)) == content:
            writer.write(b"ok")

    return listen(serve)


def exchange(port, request):
    """Returns the whole answer, or None if the connection was reset."""
    with connect(port) as connection:
        try:
            connection.sendall(request)
            return connection.makefile("rb").read()
        except ConnectionError:
            return None
