#!/usr/bin/env python3
"""Plays the built server over real sockets, and checks each correction that it reveals against a
plain model of the rules in README.md. Then it fills a writer's socket, and times the longest message
on the largest list."""
import contextlib
import functools
import random
import re
import string
import time

from harness import table

ROWS = ["qwertyuiop", "asdfghjkl", "zxcvbnm"]
KEYS = {key: (y, 2 * x + y) for y, row in enumerate(ROWS) for x, key in enumerate(row)}
rng = random.Random(1)


def touches(a, b):
    return (abs(KEYS[a][0] - KEYS[b][0]), abs(KEYS[a][1] - KEYS[b][1])) in [(0, 2), (1, 1)]


@functools.lru_cache(maxsize=None)
def distance(a, b):
    if not a or not b:
        return 4 * len(a + b)
    change = 0 if a[0] == b[0] else 2 if touches(a[0], b[0]) else 4
    return min(distance(a[1:], b[1:]) + change, distance(a[1:], b) + 4, distance(a, b[1:]) + 4)


def habit(pairs, previous, word):
    pulls = [
        (11 if first == previous else 5) if is_taught else (3 if first == previous else 1)
        for first, second, is_taught in pairs[-40:]
        if second == word
    ]
    return max(pulls, default=0)


@contextlib.contextmanager
def a_match(words):
    """Yields four players whose lines end in CR LF. Then they quit, and the server has to exit
    cleanly when it's told to."""
    with table(words, "--turns", "6", line_end="\r\n") as (server, players):
        yield players
        for player in players:
            player.say("quit", "Goodbye.")
        server.terminate()
        assert server.wait(10) == 0


def teach_and_take_back(player, pair):
    words = " ".join(pair)
    player.say(f"teach {words}", f'teaches "{words}"')
    player.say(f"unteach {words}".ljust(512, "!"), f'takes back "{words}"')


def play_round(players, number, early, meant, late, mistake):
    """Returns what the guesser was told before the guess, and what everyone was told after it.
    The `mistake` is a pair that's taught and taken back, both before the message and after it."""
    writer, opponent, guesser = (players[(number + seat) % 4] for seat in range(3))
    dealt = writer.say("start", "is teaching the autocorrect")
    card = re.search(r"secret: I (\w+) your (\w+)\. I will (\w+) you a (\w+)", dealt).groups()
    for first, second in early:
        opponent.say(f"teach {first} {second}", f'teaches "{first} {second}"')
    opponent.say("pass", "is typing")
    teach_and_take_back(opponent, mistake)
    writer.say("send " + " ".join(meant), " says: ")
    teach_and_take_back(opponent, mistake)
    for first, second in late:
        opponent.say(f"teach {first} {second}", "too late")
    before = guesser.say("who", "Blue: ")
    if number % 3:
        guesser.say(["peek remedy", "peek"][number % 3 - 1], " peeks at ")
    guesser.say("guess " + " ".join(card), " guesses: ")
    endings = {player.read_until(" Type start for").split("The card was")[1] for player in players}
    assert len(endings) == 1, endings
    return before, endings.pop()


def check_a_match():
    # Short words on a few keys make for many ties and close calls.
    def make_up():
        return "".join(rng.choices("asdwex", k=rng.randint(1, 4)))

    words, pairs = list(dict.fromkeys(make_up() for _ in range(60))), []
    with a_match(words) as players:
        for number in range(12):
            early, late = ([rng.sample(words[:12], 2) for _ in range(n)] for n in (2, 1))
            meant = [rng.choice([make_up(), rng.choice(words)]) for _ in range(rng.randint(1, 10))]
            mistake = rng.sample(words[:12], 2)
            before, ending = play_round(players, number, early, meant, late, mistake)
            shown, typed, sent = (
                re.search(f"  {label}: (.*)", ending)[1].split()
                for label in ["meant", "slipped", "corrected"]
            )
            assert f": {4 - number % 3} points for " in ending
            assert shown == meant and f'says: "{" ".join(sent)}"' in before
            assert sum(distance(a, b) for a, b in zip(meant, typed)) == 2 * -(-len(meant) // 3)

            pairs += [(first, second, True) for first, second in early]
            for own, slipped, chosen, previous in zip(meant, typed, sent, [None] + sent):
                best = min(words, key=lambda w: distance(slipped, w) - habit(pairs, previous, w))
                assert chosen == best, (best, ending)
                keys, pull = distance(slipped, best), habit(pairs, previous, best)
                if not own == slipped == chosen:
                    assert f" {best} costs {keys - pull}: keys {keys} - habit {pull}" in ending
            pairs += [(first, second, True) for first, second in late]
            pairs += [(first, second, False) for first, second in zip(sent, sent[1:])]
        assert "Red 18, Blue 18. It's a draw." in ending


def check_a_writer_who_falls_behind():
    with a_match(["cat", "hat", "your"]) as (ann, bo, cy, _):
        ann.say("start", "is teaching the autocorrect")
        bo.say("pass", "is typing")
        ann.socket.sendall(b"rules\n" * 10_000 + b"send cat\n")
        time.sleep(2)
        bo.say("teach your hat", '"your hat" (2 left)')
        assert ann.read_until("Send it again.").count("The teams take turns.") == 10_000
        assert "ann says" not in cy.say("who", "Blue: ")
        ann.say("send hat", 'ann says: "hat"')


def time_the_largest_list():
    def make_up():
        return "".join(rng.choices(string.ascii_lowercase, k=24))

    words = [make_up() for _ in range((4 << 20) // 25)]
    with a_match(words) as players:
        began = time.monotonic()
        play_round(players, 0, [], [make_up() for _ in range(10)], [], words[-2:])
        print(f"the slowest kind of message took {time.monotonic() - began:.1f} s")


check_a_match()
check_a_writer_who_falls_behind()
time_the_largest_list()
