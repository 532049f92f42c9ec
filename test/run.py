#!/usr/bin/env python3
"""Types into the built program on a pseudo-terminal, and checks the files that it leaves."""
import contextlib
import csv
import fcntl
import json
import os
import pty
import select
import shutil
import struct
import subprocess
import termios
import time

PATIENCE = 90  # seconds


class Session:
    def __init__(self, *arguments, pass_fds=()):
        self.terminal, inner = pty.openpty()
        fcntl.ioctl(inner, termios.TIOCSWINSZ, struct.pack("HHHH", 24, 80, 0, 0))
        self.process = subprocess.Popen(
            [os.environ["PROGRAM"], *arguments],
            stdin=inner, stdout=inner, stderr=inner, env={**os.environ, "TERM": "xterm"},
            pass_fds=pass_fds,
        )
        os.close(inner)
        self.output = b""

    def __enter__(self):
        return self

    def __exit__(self, *_):
        self.process.kill()
        self.process.wait()
        os.close(self.terminal)

    def wait_until(self, is_done):
        deadline = time.monotonic() + PATIENCE
        while not is_done():
            assert time.monotonic() < deadline, f"timed out, after {self.output[-2000:]!r}"
            if select.select([self.terminal], [], [], 0.05)[0]:
                try:
                    self.output += os.read(self.terminal, 65536)
                except OSError:  # The program has closed the terminal.
                    time.sleep(0.05)

    def press(self, keys, expected=""):
        self.output = b""
        os.write(self.terminal, keys.encode())
        self.wait_until(lambda: expected.encode() in self.output)

    def quit(self):
        self.press("q")
        self.wait_until(lambda: self.process.poll() is not None)
        with contextlib.suppress(OSError):  # That comes once the last words have been read.
            while rest := os.read(self.terminal, 65536):
                self.output += rest
        assert self.process.returncode == 0, self.output


def read_table(path):
    with open(path, encoding="utf-8-sig", newline="") as file:
        return list(csv.reader(file))[1:]


def enter_a_plant_and_resume_it_after_a_kill():
    with open("week.csv", "w") as file:
        file.write("hour,load_kw\n" + "".join(f"{hour},{300 + hour * 5}.5\n" for hour in range(168)))

    with Session("hall.json", "--loads", "week.csv") as session:
        session.press("", "Chillers")
        session.press("aSmall\r100\r500\r100=30 500=100\r")
        session.press("aLarge\r600\r1500\r600=110 1500=240\r")
        session.wait_until(lambda: os.path.exists("hall.json") and "Large" in open("hall.json").read())

    with Session("hall.json") as session:
        session.press("", "Large")
        session.press("2", "501–699")
        session.press("s", "Saved")
        session.quit()

    assert read_table("steps.csv") == [
        ["1", "2", "500", "450", "Large", "", "cycles from 450 to 699 kW"]
    ]
    assert json.load(open("hall.json"))["hourly_loads"][:2] == [301, 306]


def keep_the_table_off_a_new_plant():
    with Session("new.json", "--table", os.path.abspath("new.json")) as session:
        session.press("", "Chillers")
        session.press("xs", "would replace an input")
        session.quit()

    assert len(json.load(open("new.json"))["machines"]) == 4


RISING_LOADS = "".join(f"{load}\n" for load in range(400, 2071, 10))


def save_the_example_table(session):
    if os.path.exists("steps.csv"):
        os.remove("steps.csv")
    session.press("xs")
    session.quit()
    assert b"chillers:" not in session.output and b"Limits:" not in session.output, session.output
    assert read_table("steps.csv")[-1] == ["3", "4", "3150", "2800", "Veteran", "", ""]


def save_a_table_after_loads_from_a_pipe():
    """This is what bash does for --loads <(seq 400 10 2070)."""
    reading, writing = os.pipe()
    os.write(writing, RISING_LOADS.encode())
    os.close(writing)
    with Session("piped.json", "--loads", f"/dev/fd/{reading}", pass_fds=[reading]) as session:
        os.close(reading)
        session.press("", "Chillers")
        save_the_example_table(session)


def save_a_table_after_the_folder_of_the_loads_has_gone():
    for take_away in (shutil.rmtree, lambda folder: os.rename(folder, "v")):
        os.mkdir("u")
        with open("u/w", "w") as file:
            file.write(RISING_LOADS)
        with Session("moved.json", "--loads", "u/w") as session:
            session.press("", "Chillers")
            take_away("u")
            save_the_example_table(session)


def paste_a_whole_week():
    def pasted(cells):
        return "\x1b[200~" + "".join(f"{cell}\r\n" for cell in cells) + "\x1b[201~"

    loads = [1_000_000 - hour for hour in range(168)]
    with Session("pasted.json") as session:
        session.press("", "Chillers")
        session.press("4e" + pasted(loads[:2] + [""] + loads[3:]) + "\r", "no load for Mon 02:00")

        # Ctrl-U clears the field.
        session.press("\x15" + pasted(loads[:84]) + pasted(loads[84:]) + "\r")
        session.quit()

    assert json.load(open("pasted.json"))["hourly_loads"] == loads


def huge_plant(count):
    """It has far more machines than a real plant, each nearly as large as the program allows."""
    machines = []
    for i in range(count):
        lowest, highest = 1000 + i * 37, 1_000_000 - i * 101
        readings = [{"output": lowest, "power": 500 + i}, {"output": highest, "power": 1_000_000}]
        chiller = {"name": f"CH-{i}", "lowest": lowest, "highest": highest, "readings": readings}
        machines.append({"chiller": chiller, "stage": i + 1})
    loads = [1_000_000 - hour * 5000 for hour in range(168)]
    return {"machines": machines, "tuning": {}, "hourly_loads": loads}


def work_on_a_huge_plant():
    count = 100
    with open("huge.json", "w") as file:
        json.dump(huge_plant(count), file)

    started = time.monotonic()
    with Session("huge.json", "--table", "huge.csv") as session:
        session.press("", "Chillers")
        session.press("\x1b[C234s", "Saved")
        session.quit()
    print(f"{count} machines: opened, moved one and saved in {time.monotonic() - started:.1f} s")

    rows = read_table("huge.csv")
    assert len(rows) == count - 2 and all(int(row[3]) < int(row[2]) for row in rows)


def swap_machines_in_a_huge_plant():
    """Each extra stage runs the last few machines, so nearly every step swaps many of them."""
    count = 100
    names = [f"CH-{i}" for i in range(count)]
    extras = [[{"name": name} for name in names[first:]] for first in range(1, count)]
    with open("swaps.json", "w") as file:
        json.dump({**huge_plant(count), "extra_stages": extras}, file)

    started = time.monotonic()
    with Session("swaps.json", "--table", "swaps.csv") as session:
        session.press("", "Chillers")
        session.press("2345a\x1b[B \rs", "Saved")
        session.quit()
    print(f"{count} extra stages: opened, added one and saved in {time.monotonic() - started:.1f} s")

    assert json.load(open("swaps.json"))["extra_stages"] == extras + [[{"name": "CH-1"}]]
    rows = read_table("swaps.csv")
    running = {"CH-99"}
    for row in rows:
        starting, stopping = (set(cell.split(" & ")) - {""} for cell in row[4:6])
        assert not starting & running and stopping <= running
        running = (running | starting) - stopping
    assert len(rows) == 2 * count - 1 and running == set(names)


def type_every_step_of_a_huge_plant():
    """The points are all the same, so the plant passes straight through all but two stages."""
    count = 100
    picks = [{"name": f"CH-{i}"} for i in range(count)]
    typed = [
        {"lower": picks[:size], "upper": picks[:size + 1], "up_above": 500_000, "down_below": 400_000}
        for size in range(1, count)
    ]
    with open("typed.json", "w") as file:
        json.dump({**huge_plant(count), "typed_steps": typed}, file)

    started = time.monotonic()
    with Session("typed.json", "--table", "typed.csv") as session:
        session.press("", "Chillers")
        session.press("\x1b[Fd", "2 typed points were forgotten")
        session.press("23\x1b[Fe\x1590000000\r\x1580000000\rs", "Saved")
        session.quit()
    print(f"{count - 1} typed steps: opened, made two edits and saved in {time.monotonic() - started:.1f} s")

    points = [row[2:4] for row in read_table("typed.csv")]
    assert points == [["500000", "400000"]] * (count - 3) + [["90000000", "80000000"]]
    assert json.load(open("typed.json"))["typed_steps"][:-1] == typed[:-2]


def read_of_a_forgotten_point_after_slow_edits():
    readings = [{"output": 100, "power": 20}, {"output": 1600, "power": 320}]
    machines = [
        {"chiller": {"name": f"CH-{i}", "lowest": 100, "highest": 1500 + i, "readings": readings},
         "stage": i + 1}
        for i in range(100)
    ]
    picks = [{"name": "CH-0"}, {"name": "CH-1"}]
    with open("slow.json", "w") as file:
        json.dump({
            "machines": machines, "tuning": {}, "hourly_loads": [50_000 + 500 * h for h in range(168)],
            "typed_steps": [{"lower": picks[:1], "upper": picks, "up_above": 1400}],
        }, file)

    with Session("slow.json") as session:
        session.press("", "Chillers")
        session.press("-" * 6 + "o", "1 typed point was forgotten")
        drawn = time.monotonic()

        # The panels take the message's row back, so their corners are drawn again.
        session.wait_until(lambda: "╯".encode() in session.output.split(b"was forgotten")[1])
        shown = time.monotonic() - drawn
        session.quit()

    # This script may have seen the message a little late.
    assert shown > 3.8, f"the message was shown for {shown:.2f} s"
    assert b"forgotten" not in session.output


enter_a_plant_and_resume_it_after_a_kill()
keep_the_table_off_a_new_plant()
save_a_table_after_loads_from_a_pipe()
save_a_table_after_the_folder_of_the_loads_has_gone()
paste_a_whole_week()
work_on_a_huge_plant()
swap_machines_in_a_huge_plant()
type_every_step_of_a_huge_plant()
read_of_a_forgotten_point_after_slow_edits()
