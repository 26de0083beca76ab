#!/usr/bin/env python3
"""Runs the built server with real sockets, a real disk and the project's own recipes.json."""
import asyncio
import contextlib
import dataclasses
import json
import os
import pathlib
import resource
import socket
import struct
import subprocess
import time

PORT = int(os.environ["PORT"])
RECIPES = pathlib.Path(__file__).resolve().parent.parent / "recipes.json"
DATA = pathlib.Path("batches")
MACHINES = 200
MAX_BATCHES = 100_000
FEW_FILES = 128
BACKLOG = 300
MAX_LINE = 256


def command(recipes, data=DATA):
    flags = ["--listen", f"127.0.0.1:{PORT}", "--recipes", str(recipes), "--data", str(data)]
    return [os.environ["PROGRAM"], *flags]


@contextlib.contextmanager
def running_server(set_limits=None):
    # It keeps Python's signals, so that a limit on file sizes fails a write and doesn't kill it.
    server = subprocess.Popen(
        command(RECIPES), stdout=subprocess.PIPE, preexec_fn=set_limits, restore_signals=False
    )
    try:
        assert server.stdout.readline().startswith(b"listening on")
        yield server
    finally:
        server.kill()
        server.wait()


@contextlib.asynccontextmanager
async def connection():
    reader, writer = await asyncio.open_connection("127.0.0.1", PORT)

    async def ask(request):
        writer.write(f"{request}\r\n".encode())
        return (await asyncio.wait_for(reader.readline(), 60)).decode().strip()

    try:
        yield ask
    finally:
        writer.close()


def batch_name(number):
    return str(number).zfill(64)


@dataclasses.dataclass
class Batch:
    name: str
    recipe_name: str
    latest: int  # The time of its latest reading.
    aim: float  # In temper, it's told to hold at this temperature.
    has_overshot: bool

    @property
    def opening(self):
        return f"BATCH {self.name} {self.recipe_name}"


async def run_machine(number, recipe_name, recipe, overheats=False):
    """Obeys the server until the batch is in temper, may then overheat it, and hangs up."""
    celsius, at, segments = 20.0, 0, []
    async with connection() as ask:
        assert await ask(f"BATCH {batch_name(number)} {recipe_name}") == "OK new"
        while True:
            at += 10
            assert at < 3600, "the batch never came into temper"
            _, action, segment, temper = (await ask(f"READ {at} {celsius:.2f}")).split()
            if segment not in segments:
                segments.append(segment)
            if temper == "in-temper":
                break
            celsius += {"heat": 0.7, "cool": -0.7, "hold": 0}[action]

        assert segments == ["melt", "cool", "rewarm"]
        assert at >= sum(recipe[segment]["hold_seconds"] for segment in segments)
        if overheats:
            at += 10
            assert await ask(f"READ {at} {recipe['limit'] + 0.5}") == "OK heat melt lost-overshoot"

    return Batch(batch_name(number), recipe_name, at, recipe["rewarm"]["aim"], overheats)


@contextlib.asynccontextmanager
async def resumed(batch):
    async with connection() as ask:
        assert await ask(batch.opening) == f"OK resumed {batch.latest}"
        yield ask


async def check_temper_is_kept(batch):
    async with resumed(batch) as ask:
        reply = "OK heat melt lost-overshoot" if batch.has_overshot else "OK hold rewarm in-temper"
        assert await ask(f"READ {batch.latest + 10} {batch.aim:.2f}") == reply


async def check_default_gap(recipe_name, recipe):
    """The sample recipes all leave max_gap_seconds out."""
    batch = await run_machine(0, recipe_name, recipe)
    async with resumed(batch) as ask:
        assert await ask(f"READ {batch.latest + 30} {batch.aim:.2f}") == "OK hold rewarm in-temper"
        assert await ask(f"READ {batch.latest + 60}.001 {batch.aim:.2f}") == "OK heat melt lost-gap"
        assert await ask("END") == "OK"


async def check_reset(recipe_name, recipe):
    """A machine sends a backlog that ends in an overshoot, and its connection is reset at once."""
    batch = await run_machine(0, recipe_name, recipe)
    at, celsius = batch.latest, batch.aim
    backlog = "".join(f"READ {at + i} {celsius:.2f}\n" for i in range(1, BACKLOG))
    with socket.create_connection(("127.0.0.1", PORT)) as machine:
        machine.setsockopt(socket.IPPROTO_TCP, socket.TCP_NODELAY, 1)
        machine.setsockopt(socket.SOL_SOCKET, socket.SO_LINGER, struct.pack("ii", 1, 0))
        machine.sendall(f"{batch.opening}\n{backlog}".encode())
        time.sleep(0.002)  # The server is then partway through the backlog.
        machine.sendall(f"READ {at + BACKLOG} {recipe['limit'] + 0.5}\n".encode())

    async with connection() as ask:
        deadline = time.monotonic() + 30
        while await ask(batch.opening) != f"OK resumed {at + BACKLOG}":
            assert time.monotonic() < deadline, "the overshoot was dropped"
            await asyncio.sleep(0.05)
        assert await ask(f"READ {at + BACKLOG + 1} {celsius:.2f}") == "OK heat melt lost-overshoot"
        assert await ask("END") == "OK"


def check_half_close():
    """A client that has finished sending still gets every reply, and the error that ends them."""
    with socket.create_connection(("127.0.0.1", PORT), timeout=60) as machine:
        machine.sendall(b"BATCH piped dark\nREAD 0 22\nEND\nEND\n")
        machine.shutdown(socket.SHUT_WR)
        replies = machine.makefile().read()
    assert replies == "OK new\nOK heat melt not-yet\nOK\nERR no-batch\n", replies


async def check_longest_numbers(recipe_name, recipe):
    """Each reading fills its line. The first rounds down to the limit, and the second up past it."""
    batch = await run_machine(0, recipe_name, recipe)
    async with resumed(batch) as ask:
        start = f"READ {batch.latest}.{'9' * 100} {recipe['limit']}"
        assert await ask(f"{start}.00004".ljust(MAX_LINE, "9")) == "OK cool rewarm in-temper"
        assert await ask(f"{start}.00005".ljust(MAX_LINE, "0")) == "OK heat melt lost-overshoot late"
        assert await ask(batch.opening) == f"OK resumed {batch.latest + 1}"
        assert await ask("END") == "OK"


async def check_working_life(recipe_name, recipe):
    """Each sample has four hours, and 300 seconds under a floor 2 degrees below the working band."""
    floor = recipe["rewarm"]["low"] - 2
    for celsius, seconds, left, word in [
        (floor, 14400, "work=0 cold=300", "lost-age"),
        (floor - 0.0001, 300, "work=14100 cold=0", "lost-cold"),
    ]:
        batch = await run_machine(0, recipe_name, recipe)
        end = batch.latest + seconds
        async with resumed(batch) as ask, connection() as look:
            for now in range(batch.latest + 30, end + 1, 30):
                assert await ask(f"READ {now} {celsius}") == "OK heat rewarm in-temper"
            status = f"rewarm in-temper at={end} celsius={celsius:g} hold=0 {left} lost=-"
            assert await look(f"STATUS {batch.name}") == f"OK {recipe_name} {status}"
            assert await ask(f"READ {end}.001 {celsius}") == f"OK heat melt {word}"
            assert await ask("END") == "OK"


async def check_bowl_that_switches_off(recipe_name, recipe):
    """On `hold` this bowl drifts toward the room. With no aims, it would keep leaving the band."""
    celsius, tempers = 20.0, []
    async with connection() as ask:
        assert await ask(f"BATCH bowl {recipe_name}") == "OK new"
        for at in range(0, 7200, 10):
            _, action, _, temper = (await ask(f"READ {at} {celsius:.4f}")).split()
            tempers.append(temper)
            if temper == "in-temper":
                assert recipe["rewarm"]["low"] <= celsius <= recipe["rewarm"]["high"]
            celsius += {"heat": 0.2, "cool": -0.2, "hold": (20 - celsius) * 0.01}[action]

        assert set(tempers[360:]) == {"in-temper"}, "it wasn't in temper for all of the second hour"
        assert await ask("END") == "OK"


def check_aims_are_central(recipe):
    for target in (recipe["melt"], recipe["cool"], recipe["rewarm"]):
        assert target["aim"] == (target["low"] + target["high"]) / 2, target


async def check_full_list():
    names = []
    async with connection() as ask:
        reply = await ask("LIST")
        while reply != "OK":
            word, *page = reply.split(" ")
            assert word == "OK" and len(page) == 20 and len(names) < MAX_BATCHES, reply
            names += page
            reply = await ask(f"LIST {page[-1]}")
        unused = "OK dark melt not-yet at=- celsius=- hold=300 work=- cold=- lost=-"
        assert await ask(f"STATUS {names[-1]}") == unused
    assert names == [batch_name(number) for number in range(MAX_BATCHES)]


async def start_batches(numbers):
    async with connection() as ask:
        for number in numbers:
            assert await ask(f"BATCH {batch_name(number)} dark") == "OK new"


async def check_quota():
    async with connection() as ask:
        assert await ask("BATCH extra dark") == "ERR too-many-batches"
    async with connection() as ask:
        assert (await ask(f"BATCH {batch_name(0)} dark")).startswith("OK resumed")
        assert await ask("END") == "OK"
        assert await ask("BATCH extra dark") == "OK new"


def allow_few_files():
    resource.setrlimit(resource.RLIMIT_NOFILE, (FEW_FILES, FEW_FILES))


async def check_busy():
    """The server has too few files for this many machines. Those that it took are still served."""
    async with contextlib.AsyncExitStack() as connections:
        served = []
        for _ in range(FEW_FILES):
            ask = await connections.enter_async_context(connection())
            reply = await ask("BATCH crowded dark")
            if reply != "OK new":
                break
            served.append(ask)

        assert served and reply == "ERR busy", (len(served), reply)
        for at, ask in enumerate(served):
            assert await ask(f"READ {at} 20") == "OK heat melt not-yet"
        assert await served[0]("END") == "OK"


async def check_recovered_disk(recipe_name, recipe, is_killed):
    """Five machines overshoot while no file can be written, and none sends anything afterwards."""
    with running_server() as server:
        batches = [await run_machine(i, recipe_name, recipe) for i in range(5)]
        async with contextlib.AsyncExitStack() as connections:
            asks = [await connections.enter_async_context(resumed(batch)) for batch in batches]
            usual = resource.getrlimit(resource.RLIMIT_FSIZE)
            resource.prlimit(server.pid, resource.RLIMIT_FSIZE, (0, usual[1]))
            for ask, batch in zip(asks, batches):
                assert await ask(f"READ {batch.latest + 10} 40") == "ERR not-saved"

        resource.prlimit(server.pid, resource.RLIMIT_FSIZE, usual)
        if is_killed:
            await asyncio.sleep(5)
        else:
            server.terminate()
            assert server.wait(30) == 0

    with running_server():
        async with connection() as ask:
            for batch in batches:
                assert await ask(batch.opening) == f"OK resumed {batch.latest + 10}"
                assert await ask(f"READ {batch.latest + 10} 40") == "OK heat melt lost-overshoot late"
                assert await ask("END") == "OK"


def check_bad_recipes():
    text = RECIPES.read_text()
    for bad_text, complaint in [
        (text.replace('"limit": 33', '"limit": 330'), "the limit must be below melt's band"),
        (text.replace('"limit": 33', '"limit": 33, "max_gap": 5'), "max_gap"),
        (text.replace('"dark"', '"very dark"'), "no spaces"),
        (text.replace("14400", "0"), "working_seconds must be above 0"),
        (text.replace('"floor": 29', '"floor": 31.5'), "the floor can't be above rewarm.low"),
        (text.replace('"cold_seconds": 300', '"cold_seconds": -1'), "cold_seconds"),
        (text.replace('"floor": 29,', ""), "cold_seconds needs a floor"),
        (text.replace('"aim": 27.5', '"aim": 26.9999'), "the aim can't be below low or above high"),
        (text.replace('"aim": 27.5', '"aim": 28.0001'), "the aim can't be below low or above high"),
        (text.replace('"aim": 27.5', '"aim": 27.50001'), "aim must have at most 4 digits"),
    ]:
        pathlib.Path("bad.json").write_text(bad_text)
        run = subprocess.run(command("bad.json"), capture_output=True, text=True, timeout=30)
        assert run.returncode == 2 and complaint in run.stderr, run


def check_port_in_use():
    run = subprocess.run(command(RECIPES, "elsewhere"), capture_output=True, text=True, timeout=30)
    assert run.returncode == 1 and "listening on" not in run.stdout, run


def check_data_is_private():
    files = [path for path in DATA.rglob("*") if path.is_file()]
    assert files and all(path.stat().st_mode & 0o077 == 0 for path in files), files


async def main():
    os.umask(0o022)
    check_bad_recipes()
    with running_server(allow_few_files):
        await check_busy()

    recipes = list(json.loads(RECIPES.read_text()).items())
    for is_killed in (True, False):
        await check_recovered_disk(*recipes[0], is_killed)

    with running_server():
        for recipe in recipes:
            await check_default_gap(*recipe)
            await check_reset(*recipe)
            await check_longest_numbers(*recipe)
            await check_working_life(*recipe)
            await check_bowl_that_switches_off(*recipe)
            check_aims_are_central(recipe[1])
        check_half_close()
        batches = await asyncio.gather(
            *(
                run_machine(i, *recipes[i % len(recipes)], overheats=i % 2 == 1)
                for i in range(MACHINES)
            )
        )
        began = time.monotonic()
        await asyncio.gather(
            *(start_batches(range(MACHINES + i, MAX_BATCHES, MACHINES)) for i in range(MACHINES))
        )
        print(f"filled the store in {time.monotonic() - began:.1f} s")

    # That server was killed, so this one has only what reached the disk.
    with running_server() as server:
        await asyncio.gather(*(check_temper_is_kept(batch) for batch in batches))
        await check_full_list()
        await check_quota()
        check_port_in_use()
        check_data_is_private()
        server.terminate()
        assert server.wait(30) == 0


asyncio.run(main())
