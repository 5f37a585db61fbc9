#!/usr/bin/env python3
"""Runs the built server with a large office, for what a simulation can't show on real sockets and
a real disk: bad settings, the largest lines, everyone asking WHO at once, a reader who stalls, a
restart, a long queue, floods of READY and of sign-ins, 20,000 requests while the disk is failing,
and a stop by each signal with 200 callers on hold."""
import asyncio
import os
import resource
import signal
import subprocess
import time

PROGRAM, PORT = os.environ["PROGRAM"], int(os.environ["PORT"])
GROUPS = 200  # Each has a caller, a holder and a colleague.
MAX_LINE = 4096
NAMES = ["desk"] + [f"{role}{n}" for n in range(GROUPS) for role in "abc"]


def token(name):
    return f"the-secret-token-of-{name}"


def command_line(fallback="desk"):
    return [PROGRAM, "--listen", f"127.0.0.1:{PORT}", "--fallback", fallback]


def environment(names=NAMES):
    return {**os.environ, "DATA": "data", "TOKENS": ",".join(f"{n}:{token(n)}" for n in names)}


class Phone:
    @classmethod
    async def connect(cls, name):
        phone = cls()
        phone.name = name
        phone.reader, phone.writer = await asyncio.open_connection("127.0.0.1", PORT)
        return phone

    @classmethod
    async def sign_in(cls, name):
        phone = await cls.connect(name)
        assert await phone.send(f"HELLO {token(name)}") == [f"OK {name}"]
        return phone

    async def line(self):
        line = await asyncio.wait_for(self.reader.readline(), 60)
        assert line.endswith(b"\n"), f"{self.name} was cut off"
        return line.decode()[:-1]

    async def send(self, command):
        """Returns every line up to the reply."""
        self.writer.write(f"{command}\n".encode())
        lines = [await self.line()]
        while not lines[-1].startswith(("OK", "ERR", "BYE")):
            lines.append(await self.line())
        return lines


async def consult(caller, holder, colleague):
    """Holds a consultation in the longest lines, and returns the call's number."""
    call = (await caller.send(f"DIAL {holder.name}"))[0].split()[1]
    await holder.send("ANSWER")
    await holder.send(f"CONSULT {colleague.name}")
    await colleague.send("ANSWER")
    for n in range(20):
        text = f"{n} ".ljust(MAX_LINE - len("SAY "), "x")
        assert (await holder.send(f"SAY {text}"))[-1] == "OK"
        assert await colleague.line() == f"SAID {call} {holder.name} {text}"
    held = f"HELD {call} {holder.name}"
    assert await caller.send("STATUS") == [f"CONNECTED {call} {holder.name}", held, held, "OK"]
    return call


async def stall(speaker, reader, call):
    """The reader stops reading until lines are refused, and then shuts its sending side."""
    text, accepted = "x" * 4000, 0
    while (reply := await speaker.send(f"SAY {accepted} {text}")) == ["OK"]:
        accepted += 1
    assert reply == ["ERR backlog"], reply
    reader.writer.write_eof()
    for n in range(accepted):
        assert await reader.line() == f"SAID {call} {speaker.name} {n} {text}"
    assert await speaker.line() == f"ENDED {call} gone"


async def busy_day(server):
    phones = {name: await Phone.sign_in(name) for name in NAMES}
    desk = phones["desk"]
    groups = [[phones[f"{role}{n}"] for role in "abc"] for n in range(GROUPS)]
    calls = await asyncio.gather(*(consult(*group) for group in groups))

    # Everyone asks WHO at once, and all but the callers see every consultation.
    async def check_who(name):
        desk_word, word = ("hidden", "hidden") if name.startswith("a") else ("free", "busy")
        lines = [f"HERE {other} {desk_word if other == 'desk' else word}" for other in sorted(NAMES)]
        assert await phones[name].send("WHO") == lines + ["OK"], name

    await asyncio.gather(*map(check_who, NAMES))

    # Every holder's connection drops at once, and every caller rings the fallback.
    for _, holder, _ in groups:
        holder.writer.transport.abort()
    rings = {await desk.line() for _ in groups}
    assert rings == {f"RING {c} {group[0].name} returned=hold" for c, group in zip(calls, groups)}

    caller = groups[0][0]
    await desk.send(f"ANSWER {calls[0]}")
    await caller.send("STATUS")
    await stall(desk, caller, calls[0])

    server.terminate()
    while await desk.line() != "BYE shutdown":
        pass
    return calls[1]


async def next_day(server, call):
    phone = await Phone.sign_in("a1")
    *events, reply = await phone.send(f"HISTORY {call}")
    assert reply == "OK"
    assert [event.split(" ", 2)[2] for event in events] == [
        "dialing a1 to=b1",
        "connected a1 b1",
        "held a1 by=b1",
        "returning a1 to=desk from=hold",
        "ended gone",
    ], events
    server.terminate()


async def long_queue(server):
    """Everyone queues for the desk, which reconnects and then answers them in order."""
    desk, *callers = [await Phone.sign_in(name) for name in NAMES]
    waiting = [f"{(await phone.send('OPERATOR'))[0].split()[1]} {phone.name}" for phone in callers]

    laptop = await Phone.sign_in(desk.name)
    assert [await laptop.line() for _ in waiting] == [f"QUEUING {call}" for call in waiting]
    places = [f"PLACE {n} {call}" for n, call in enumerate(waiting, 1)]
    assert await callers[-1].send("QUEUE") == places + ["OK"]
    for phone, call in zip(callers, waiting):
        assert await laptop.send("ANSWER") == [f"RING {call} for=queue", f"CONNECTED {call}", "OK"]
        await phone.send("HANGUP")
        assert await laptop.line() == f"ENDED {call.split()[0]} hung_up"
    server.terminate()


async def restless_desk(server):
    """An attendant who repeats REJECT and READY is stopped at 600."""
    desk, caller = [await Phone.sign_in(name) for name in NAMES[:2]]
    await caller.send("OPERATOR")
    replies = [(await desk.send(command))[-1] for command in ["REJECT", "READY"] * 602]
    assert replies == ["OK"] * 1201 + ["ERR slow_down", "ERR no_call", "ERR slow_down"], replies[-5:]
    server.terminate()


async def shared_token(server):
    """Of 500 sign-ins for the desk, 60 are accepted, and only those reach a queued caller."""
    async def first_line():
        phone = await Phone.connect("desk")
        return (await phone.send(f"HELLO {token('desk')}"))[0], phone

    desk, caller = [await Phone.sign_in(name) for name in NAMES[:2]]
    *notices, _ = await caller.send("OPERATOR")
    tries = [await first_line() for _ in range(499)]
    assert [line for line, _ in tries] == ["OK desk"] * 59 + ["BYE slow_down"] * 440
    assert await caller.send("READY") == notices * 59 + ["OK"]
    server.terminate()


async def failing_disk(server):
    """The desk's requests share one wait, however many reads of the socket they take."""
    desk, caller = [await Phone.sign_in(name) for name in NAMES[:2]]
    limits = resource.prlimit(server.pid, resource.RLIMIT_FSIZE)
    resource.prlimit(server.pid, resource.RLIMIT_FSIZE, (0, limits[1]))
    call = (await caller.send("DIAL desk"))[0].split()[1]
    await desk.line()

    # One arrives by itself, and the rest while it waits.
    started, count = time.monotonic(), 20_000
    desk.writer.write(b"CALLS 0\n")
    await asyncio.sleep(0.2)
    desk.writer.write(b"CALLS 0\n" * count + b"ANSWER\n")
    assert await desk.line() == "ERR history_down"
    assert time.monotonic() - started >= 1.9
    longest_pause = 0
    for expected in ["ERR history_down"] * count + [f"CONNECTED {call} {caller.name}", "OK"]:
        started = time.monotonic()
        assert await desk.line() == expected
        longest_pause = max(longest_pause, time.monotonic() - started)
    assert longest_pause < 1.9, longest_pause

    resource.prlimit(server.pid, resource.RLIMIT_FSIZE, limits)
    for _ in range(10):
        if (reply := await desk.send(f"HISTORY {call}"))[-1] == "OK":
            break
    assert len(reply) == 3 and reply[-1] == "OK", reply
    server.terminate()


async def stop_during_holds(server, stop_signal):
    """Every holder signed in before their caller, and the desk last, but nobody is passed on."""
    pairs = [[await Phone.sign_in(f"{role}{n}") for role in "ba"] for n in range(GROUPS)]
    desk, calls = await Phone.sign_in("desk"), []
    for holder, caller in pairs:
        calls.append((await caller.send(f"DIAL {holder.name}"))[0].split()[1])
        await holder.send("ANSWER")
        await holder.send("HOLD")
        await caller.send("STATUS")

    server.send_signal(stop_signal)
    assert await desk.reader.read() == b"BYE shutdown\n"
    for call, pair in zip(calls, pairs):
        for phone in pair:
            assert await phone.reader.read() == f"ENDED {call} gone\nBYE shutdown\n".encode()


def with_server(scenario, *args, options=()):
    server = subprocess.Popen([*command_line(), *options], env=environment(), stdout=subprocess.PIPE)
    try:
        assert server.stdout.readline().startswith(b"listening")
        started = time.monotonic()
        result = asyncio.run(scenario(server, *args))
        assert server.wait(20) == 0
        print(f"{scenario.__name__}: {time.monotonic() - started:.1f} s")
        return result
    finally:
        server.kill()


for fallback, names in [("nobody", ["desk"]), ("desk", ["desk", "Ann"])]:
    assert subprocess.run(command_line(fallback), env=environment(names), timeout=20).returncode == 2

for option, values in [("--attendants", ["", "desk,", "desk,desk", "nobody", "Desk"]),
                       ("--queue-time", ["0s", "999ms", "25h"])]:
    for value in values:
        run = subprocess.run(command_line() + [option, value], env=environment(), timeout=20)
        assert run.returncode == 2, (option, value)

with_server(next_day, with_server(busy_day))
with_server(long_queue, options=["--attendants", "desk"])
with_server(restless_desk, options=["--attendants", "desk"])
with_server(shared_token, options=["--attendants", "desk"])
with_server(failing_disk)
for stop_signal in [signal.SIGTERM, signal.SIGINT]:
    with_server(stop_during_holds, stop_signal, options=["--attendants", "desk"])
