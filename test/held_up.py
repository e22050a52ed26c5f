#!/usr/bin/env python3
"""Holds up the built server, by SIGSTOP and by floods, and checks which moves still count."""
import contextlib
import itertools
import os
import signal
import string
import threading
import time

from harness import Player, table


@contextlib.contextmanager
def writing(clock, more_words=()):
    """Yields the server and its four players, once bo has passed and ann may write to cy."""
    with table(["cat", "hat", "your", *more_words], "--clock", clock) as (server, players):
        ann, bo, _, _ = players
        ann.type("start")
        bo.read_until("or pass.")
        bo.type("pass")
        for player in players:
            player.read_until("ann is typing")
        yield server, players


@contextlib.contextmanager
def paused(server):
    server.send_signal(signal.SIGSTOP)
    os.waitpid(server.pid, os.WUNTRACED)
    yield
    server.send_signal(signal.SIGCONT)


def check_pauses_that_outlast_the_clock():
    with writing("2s") as (server, (ann, _, cy, di)):
        card = ann.read_until("Your secret: ").split("Your secret: ")[1].replace(".", "").split()
        with paused(server):
            ann.type("look", "send cat")
            time.sleep(3)
        cy.read_until("Waiting for ann")
        seen = cy.read_until("s left]", "Time's up.")
        assert 'ann says: "cat"' in seen and seen.endswith("[2s left]\n"), seen

        with paused(server):
            cy.type("look", "", "who", f"guess {card[1]} {card[3]} {card[6]} {card[9]}")
            time.sleep(3)
        ending = di.read_until("Type start")
        assert "4 points for Red." in ending and "Time's up." not in ending, ending


def check_a_guesser_who_never_stops_typing():
    def flood():
        with contextlib.suppress(OSError):
            while time.monotonic() < sent_at + 6:
                cy.socket.sendall(b"\n" * 4096)

    with writing("2s") as (_, (ann, bo, cy, di)):
        ann.type("send cat")
        cy.read_until("ann says")
        sent_at = time.monotonic()
        flooder = threading.Thread(target=flood)
        flooder.start()
        for player in [ann, bo, di]:
            player.read_until("Time's up.")
        assert time.monotonic() - sent_at <= 3
    flooder.join()


def check_a_guess_among_floods():
    # These lookups are slow enough that the guesser's connection has to wait long for its turn.
    words = map("".join, itertools.product(string.ascii_lowercase, repeat=4))
    with writing("2s", words) as (server, (ann, _, cy, di)):
        flooders = [Player(name, until="s left]") for name in "efghijkl"]
        ann.type("send cat")
        cy.read_until("ann says")
        for flooder in flooders:
            flooder.type(*["lookup zzzz"] * 5000)
        time.sleep(0.005)
        with paused(server):
            cy.type(*["lookup zzzz"] * 199, "guess a b c d")
            time.sleep(2.1)
        assert "cy guesses" in di.read_until("cy guesses", "Time's up.")


def check_a_later_lesson(first_lines):
    with writing("90s") as (server, (ann, bo, cy, _)):
        with paused(server):
            ann.type(*first_lines, "send cat")
            time.sleep(0.2)
            bo.type("teach your hat")
        assert 'ann says: "cat"' in cy.read_until("ann says")
        assert "too late for this message" in bo.read_until("bo teaches")


def check_a_later_take_back():
    with writing("90s") as (server, (ann, bo, cy, _)):
        bo.type("teach your hat")
        ann.read_until("bo teaches")
        with paused(server):
            ann.type("", "send cat")
            time.sleep(0.2)
            bo.type("unteach your hat")
        assert 'ann says: "hat"' in cy.read_until("ann says")
        assert "too late to take that lesson back" in bo.read_until("back")


for lines in [[], [""], ["lookup cat"], ["look"] * 5, ["look"] * 199]:
    check_a_later_lesson(lines)
check_a_later_take_back()
check_a_guesser_who_never_stops_typing()
check_a_guess_among_floods()
check_pauses_that_outlast_the_clock()
