"""Serves and joins asyncio's streams, for the helpers here and the hosts of world.py."""
import asyncio


async def carry(reader, writer):
    while data := await reader.read(1 << 16):
        writer.write(data)
        await writer.drain()
    writer.write_eof()


async def join(near, far):
    try:
        await asyncio.gather(carry(near[0], far[1]), carry(far[0], near[1]))
    finally:
        far[1].close()


# asyncio would collect a task that's waiting on a half-closed connection.
handling = set()


def handler(serve):
    async def handle(reader, writer):
        handling.add(asyncio.current_task())
        try:
            await serve(reader, writer)
        except (OSError, EOFError):
            pass
        writer.close()
        handling.remove(asyncio.current_task())
    return handle


def serve_one(serve, client):
    """Serves a socket to its end, for a helper that has no event loop because it forks or takes turns."""
    async def run():
        await handler(serve)(*await asyncio.open_connection(sock=client))
    asyncio.run(run())
