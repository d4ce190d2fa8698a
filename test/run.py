#!/usr/bin/env python3
# Tries the built server: a kill in mid-pour, many stations at once, and the largest sizes.
# The test runner sets PROGRAM and PORT, and starts this in an empty folder.
import os
import random
import socket
import subprocess
import time
from concurrent.futures import ThreadPoolExecutor
from contextlib import contextmanager, suppress
from fractions import Fraction

PORT = int(os.environ["PORT"])


@contextmanager
def server(folder):
    command = [os.environ["PROGRAM"], "--listen", f"127.0.0.1:{PORT}", "--data", folder]
    process = subprocess.Popen(command, stdout=subprocess.PIPE)
    try:
        assert process.stdout.readline().startswith(b"listening")
        yield process
    finally:
        process.kill()
        process.wait()


@contextmanager
def timed(what):
    start = time.monotonic()
    yield
    print(f"{what}: {time.monotonic() - start:.2f} s", flush=True)


class Client:
    def __init__(self, *setup):
        self.socket = socket.create_connection(("127.0.0.1", PORT), timeout=60)
        self.file = self.socket.makefile("rw")
        for line in setup:
            self.expect(line, "OK")

    def send(self, line):
        print(line, file=self.file, flush=True)

    def ask(self, line):
        self.send(line)
        return self.file.readline().rstrip()

    def expect(self, line, wanted):
        reply = self.ask(line)
        assert reply == wanted, f"{line[:80]} gave {reply}"

    def listing(self, line):
        count = int(self.ask(line).removeprefix("OK "))
        return [self.file.readline().split() for _ in range(count)]


def kill_in_mid_pour():
    with server("kill"):
        machine = Client("MATERIAL rose", "STATION m machine 1", "STOCK rose 5000")
        machine.expect("QUEUE t 2000 1 rose 1000", "OK")
        machine.expect("NEXT", "POUR t 1 rose 1000")

    with server("kill") as process:
        machine = Client("STATION m machine 1")
        machine.expect("NEXT", "WEIGH t 2")
        machine.expect("WEIGHED t 2 1000", "OK passed 1000")
        process.terminate()
        assert process.wait(10) == 0


# Behind the most requests, TCP holds the close back until the server reads them.
def hanging_up():
    with server("hang-up"):
        chemist = Client("MATERIAL rose")
        for count in [2, 7000, 8000, 20_000, 200_000]:
            bench = Client(f"STATION bench{count} hand 1", "STOCK rose 50000")
            bench.socket.settimeout(1)
            with suppress(TimeoutError):
                bench.socket.sendall(b"NEXT 600\n" * count)
            bench.file.close()
            bench.socket.close()
        time.sleep(3)
        chemist.expect("QUEUE t 2000 1 rose 1000", "OK")
        time.sleep(1)
        assert chemist.listing("HISTORY t") == []


def closing_only_the_sending_side():
    with server("half-close"):
        script = Client("MATERIAL rose", "STATION bench hand 1", "STOCK rose 50000")
        script.socket.sendall(b"NEXT 600\n" * 3 + b"QUEUE u 2000 1 rose 1000\nNEXT 600\n")
        script.socket.shutdown(socket.SHUT_WR)
        assert script.file.read() == "IDLE\n" * 3 + "OK\nPOUR u 1 rose 1000\n"

        script = Client("STATION other hand 1")
        with ThreadPoolExecutor(1) as pool:
            replies = pool.submit(script.file.read)
            script.socket.sendall(b"NEXT 600\n" * 50_000)
            script.socket.shutdown(socket.SHUT_WR)
            assert replies.result() == "IDLE\n" * 50_000


def many_stations():
    materials = [f"m{i}" for i in range(8)]
    formula = " ".join(f"{material} {1000 + 300 * i}" for i, material in enumerate(materials))
    bottles = {f"b{i}": dict.fromkeys(materials, 0) for i in range(40)}

    # Each station has half of the materials, and sometimes overshoots or forgets to report.
    def run_station(number):
        chance = random.Random(number)
        stock = [f"STOCK {material} 9000000" for material in materials[number % 2 :: 2]]
        station = Client(f"STATION s{number} machine 1", *stock)
        while station.listing("BATCHES"):
            match station.ask("NEXT 1").split():
                case ["POUR", batch, step, material, amount]:
                    poured = int(amount) * chance.choice([100] * 8 + [50, 105]) // 100
                    bottles[batch][material] += poured
                    if chance.random() > 0.1:
                        assert station.ask(f"DONE {batch} {step} {poured}").startswith("OK")
                case ["WEIGH", batch, step]:
                    contents = sum(bottles[batch].values())
                    assert station.ask(f"WEIGHED {batch} {step} {contents}").startswith("OK")
                case reply:
                    assert reply == ["IDLE"], reply

    with server("many"):
        chemist = Client(*[f"MATERIAL {material}" for material in materials])
        Client("STATION shelf hand 1", *[f"STOCK {material} 9000" for material in materials])
        for batch in bottles:
            chemist.expect(f"QUEUE {batch} 50000 1 {formula}", "OK")
        with ThreadPoolExecutor(20) as pool:
            list(pool.map(run_station, range(20)))

        for batch, contents in bottles.items():
            record = chemist.listing(f"RECORD {batch}")
            assert record[0] == ["batch", batch, "passed"]
            assert {line[1]: int(line[2]) for line in record if line[0] == "raw"} == contents


def largest_sizes():
    raw = [f"r{i}".ljust(64, "x") for i in range(251)]
    formula = " ".join(f"{material} 4000000" for material in raw[:250])
    with server("large"):
        chemist = Client(*[f"MATERIAL {material}" for material in raw])
        bench = Client("STATION bench hand 1", *[f"STOCK {it} 1000000000" for it in raw])
        with timed("a catalog of 10,000, with blends nested 1,000 deep"):
            spares = [[f"MATERIAL spare{i}" for i in range(at, 8748, 32)] for at in range(32)]
            with ThreadPoolExecutor(32) as pool:
                list(pool.map(lambda lines: Client(*lines), spares))
            chemist.expect(f"BLEND b0 {formula}", "OK")
            for level in range(1, 1000):
                chemist.expect(f"BLEND b{level} b{level - 1} 999999999 {raw[level % 250]} 1", "OK")
            chemist.expect(f"BLEND too-wide b999 1 {raw[250]} 1", "OK")
            chemist.expect("MATERIAL extra", "ERR full materials")

        with timed("a queue of 1,000 batches of 250 ingredients"):
            chemist.expect("QUEUE wide 1000000 1 too-wide 1000000", "ERR full ingredients")
            terms = f"1000000000 1 {raw[0]} 1000000000"
            chemist.expect(f"DILUTE wide {terms} too-wide 1000000", "ERR full ingredients")
            preview = chemist.listing(f"PREVIEW deep {terms} b999 1000000000")
            chemist.expect("QUEUE deep 1000000000 1 b999 1000000000", "OK")
            assert chemist.listing("RECORD deep") == preview
            for number in range(999):
                chemist.expect(f"QUEUE q{number} 1000000000 1 {formula}", "OK")
            chemist.expect(f"QUEUE extra 1000000000 1 {formula}", "ERR full batches")
            for verb in ["DILUTE", "PREVIEW"]:
                chemist.expect(f"{verb} extra {terms} {formula}", "ERR full batches")

        with timed("a LIMIT for each of them"):
            for batch, _ in chemist.listing("BATCHES"):
                chemist.expect(f"LIMIT {batch} 999999999", "ERR overflow")
                chemist.expect(f"LIMIT {batch} 1000000000", "OK")

        with timed("a tonne in 250 pours, while 200 stations wait with nothing to do"):
            idle = [Client(f"STATION idle{i} machine 1", f"STOCK {raw[250]} 9") for i in range(200)]
            for station in idle:
                station.send("NEXT 600")
            deadline = time.monotonic() + 60
            for step in range(1, 251):
                assert time.monotonic() < deadline, "idle stations are slowing the server down"
                amount = bench.ask("NEXT").split()[4]
                reply = bench.ask(f"DONE deep {step} {amount}")
            assert reply == "OK passed 1000000000", reply
            assert len(chemist.listing("RECORD deep")) == 2 + 250 + 250


def largest_batch_on_two_scales():
    bulk = [f"r{i}" for i in range(249)]
    with server("scales"):
        chemist = Client(*[f"MATERIAL {material}" for material in bulk + ["rose"]])
        big = Client("STATION big machine 40000", *[f"STOCK {it} 4000000" for it in bulk])
        bench = Client("STATION bench hand 1", "STOCK rose 1000")
        formula = " ".join(f"{material} 4000000" for material in bulk)
        chemist.expect(f"QUEUE t 1000000000 1 rose 100 {formula}", "OK")
        for step in range(1, 250):
            assert big.ask("NEXT").startswith(f"POUR t {step} ")
            big.expect(f"DONE t {step} 4000000", "OK ready 996000100")

        largest_miss = 249 * 40000 + 1
        bench.expect("NEXT", "WEIGH t 250")
        bench.expect(f"WEIGHED t 250 {996000000 - largest_miss}", "OK ready 996000100")
        bench.expect("NEXT", "POUR t 251 rose 100")
        chemist.expect("LIMIT t 996000099", "ERR overflow")
        chemist.expect("LIMIT t 996000100", "OK")
        chemist.expect("CANCEL t", "OK")
        assert chemist.listing("INVENTORY bench") == [["rose", "900"]]
        assert chemist.listing("RECORD t")[252:254] == [
            ["offset", f"-{largest_miss}"],
            ["unconfirmed", "rose", "100", "bench"],
        ]


def stock_dilutions(definitions):
    def add(number):
        station = Client(f"STATION shelf{number} hand 1")
        for name, recipe in definitions[number::32]:
            station.expect(f"BLEND {name} {recipe}", "OK")
            station.expect(f"STOCK {name} 1000000000", "OK")

    with ThreadPoolExecutor(32) as pool:
        list(pool.map(add, range(32)))


def most_swaps():
    names = [f"d{i:04}".ljust(64, "x") for i in range(9998)]
    formula = " ".join(f"{name} 100" for name in names[:249]) + " dpg 999975100"
    order = f"t 1000000000 2 dpg 1000000000 {formula}"
    with server("swaps"):
        chemist = Client("MATERIAL dpg", "MATERIAL rose", "STATION bench hand 1")
        chemist.expect("STOCK dpg 1000000000", "OK")
        stock_dilutions([(name, f"rose 1 dpg {i + 1}") for i, name in enumerate(names)])
        with timed("249 small pours, each with 10,000 dilutions that won't do"):
            assert len(chemist.listing(f"PREVIEW {order}")) == 2 + 250

        order = f"t 1000000000 2 dpg 100000000 {formula}"
        with timed("249 swaps, each for the weakest of 10,000 dilutions"):
            preview = chemist.listing(f"PREVIEW {order}")
            chemist.expect(f"DILUTE {order}", "OK")
        assert preview[2:-2] == [["swap", name, names[-1]] for name in names[:249]]
        share = sum(Fraction(100 * 9999, i + 2) for i in range(249))
        assert preview[-2][:4] == ["ingredient", names[-1], "target", str(round(share))]

    with server("swaps"):
        assert Client().listing("RECORD t") == preview


# Each would come to 49.5 mg, so there's no pair that the rounding leaves pourable.
def most_dilutions_that_rounding_spoils():
    with server("spoiled"):
        chemist = Client("MATERIAL dpg", "MATERIAL rose", "MATERIAL musk", "STATION bench hand 1")
        chemist.expect("STOCK dpg 5000", "OK")
        for material in ["rose", "musk"]:
            stock_dilutions([(f"{material}{i}", f"{material} 10 dpg 89") for i in range(4998)])
        chemist.expect("DILUTE t 5000 2 dpg 0 rose 5 musk 5 dpg 1000", "ERR unpourable musk 5")


for check in [
    kill_in_mid_pour,
    hanging_up,
    closing_only_the_sending_side,
    many_stations,
    largest_sizes,
    largest_batch_on_two_scales,
    most_swaps,
    most_dilutions_that_rounding_spoils,
]:
    with timed(check.__name__):
        check()
